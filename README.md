# Save Seed or Eat It

A gardening game for the terminal. You borrow 16 beet seeds from a seed library, and have to return
a healthy strain eight seasons later. Plants come up one at a time, and each is either dinner or a
parent. Spare only the best, and you'll drain the variety that dry years and blights call for. The
bees cross the plants that you spare, and you can make up to four crosses a season by hand. A family
chart shows what you improved and what you lost. You can open it as you play, but until the game is
over it leaves out the hidden genes that nothing has revealed.

    stet build       # writes tmp/main
    tmp/main         # borrows a random packet
    tmp/main 4321    # the same number always gives the same seeds and weather

It needs a terminal of at least 80 by 24. A game isn't saved.

| Key | What it does |
|-|-|
| `e`, `s` | Eat the plant, or spare it to flower |
| `l` | See its hidden genes through the lens, three times a season |
| `h` | Open the crossing page, once every plant is decided, unless gathering the seed would lose the game |
| Left, Right | On that page, move along the spared plants |
| Space, `u` | Pick the mother and then the father, or take back the latest cross |
| `f` | Open the family chart, from the garden or the crossing page |
| `f`, Escape | Close the chart during a game. After a game they don't, and Enter leads back to the letter |
| Enter | Go on to the next screen. Like Escape, it also closes the crossing page |
| Arrows | Trace a plant's ancestors and descendants on the family chart |
| `n`, `r` | After a game, borrow a new packet, or retry this one. Each asks first |
| `?`, `q` | Show the rules, or quit |

## What's proved

Most of these rules say what a move does, such as eating a plant or making a cross. That a key makes
its move just once, and does nothing else, is only tested. So are the words and figures that a
screen prints. The rules that name a key trust the terminal library to say which was pressed.

**Seeds**

- Every seed that you grow after the first season gets one copy of each gene from each of two
  different plants that you spared the season before. So an eaten plant has no offspring.
- Every spared plant is a parent of at least one of the next season's seeds.
- A variant that has died out never returns, and nor does one that no spared plant carries.
- Each row, and the packet that goes back, is exactly the seed that the row before it set.
- A fair year harms no plant, and a bad one kills none that has a shield against it.

**Eating and sparing**

- A plant is eaten only after an `e`, and spared only after an `s`, or else after a `y` to the
  question about that choice. No other choice is made while a question is open, and a yes closes it.
- A choice reaches only the plant that's up. No later move changes a plant that was eaten or spared,
  or that died.
- Eating a plant adds its meals to the household's food once, and sparing it adds none. A plant
  makes from 1 to 8 meals. Just how many is only tested.
- The pantry starts with 12 meals. Each winter it keeps what's left after 24 are eaten, up to 12.

**Crossing by hand**

- Each hand cross gives just two hand-crossed seeds, of its mother and father, and no other seed is
  hand-crossed. A new season has no crosses.
- A cross is refused just when it would be the fifth, or would leave the bees fewer seeds than there
  are spared plants in no hand cross.
- A cross is made only after Space, and taken back only after a `u`. That it's of the two plants
  that you picked is only tested.
- Making a cross, having one refused and taking back the latest change nothing in the game but the
  list of crosses, not even the luck to come.

**How a game ends**

- Gathering the seed loses the game just when fewer than two plants were spared, or it's the second
  season with fewer than 24 meals. That nothing else ends a game early is only tested.
- The packet goes back only after eight seasons, with every plant decided.
- The library refuses that packet just when it has fewer than 20 variants, or fewer than 4 seeds
  shielded from some threat. Otherwise it's prized if the average plant has gained 8 points on the
  borrowed packet, and an heirloom at 14.
- A row's variety, trait totals, shielded seeds, copies of each variant and lost variants are
  counted correctly.
- A game is started afresh only after a `y` to the question about that. The keys of the letter and
  the chart never change a finished game. For `q`, that's only tested, and so is that a no puts you
  back where you were.

**Looking**

- During a game, opening the chart and using its keys leave the game, the luck to come, the lens and
  the page behind the chart as they were. For `q` and its question, that's only tested.
- The lens is used only after an `l`, on the plant that's up or that the crossing page shows. That
  it has three looks, and starts afresh each season, is only tested.

**The marks on a plant's card**

- A variant goes unmarked just when another plant that you spared this season has it, in a gene
  that's visible, or that the weather or the lens has revealed in that plant.
- Otherwise its mark is `?` just when only the lens has revealed it, so the mark gives away no gene
  that's still hidden. Which of `•` and `!` the others get is only tested, and so are the lines that
  explain the marks, and that the crossing page shows only spared plants.

**Hidden genes, until the game is over**

- The garden, the crossing page and the family chart name a hidden variant only if the plant that
  you're looking at has it, and its own season's weather or this season's lens has revealed it.
- The page of variants names a hidden variant only once the weather has revealed it in some plant,
  and counts it only for seasons whose weather revealed its gene.
- The winter report names no hidden variant.

Those three cover a page's usual way of looking up a variant's name or count. That it gives no gene
away by other means, such as a color or the picture, is only tested.

## What's only tested

- That only `n` and `r` ask to start afresh, and which packet a yes then starts.
- That the page of rules gives the library's terms.
- That inheritance is fair, what the borrowed packet holds, which plants ail in a bad year, and how
  many of those with no shield die.
- The order in which the bees take their mothers, and that with no hand cross a packet grows as it
  did before there were any.
- When `h` opens the crossing page, and all that the page shows. It's compared with a plain model
  (src/pairing.tests) under random keys.
- The question before a choice that would end the game early. It's tested by trying every way to
  finish some thin rows.
- The garden, the winter report, the letter and both pages of the family chart. They're compared
  with a plain model (src/model.tests) in generated games. However a game ends, the chart has to
  count as lost every variant that didn't go back.
- When `f` opens the chart, where its cursor starts and which keys close it. That a plant that
  hasn't come up has no details or lines, and that what the chart says of a past season is still
  true at the end.
- That hidden genes don't show in any other way. Two games that differ only in their shields against
  a threat have to look the same until it comes, with no lens. That includes both pages of the
  family chart, which show every gene only once the game is over.
- The balance. Over 60 packets, sparing only the best three plants never makes a healthy strain, and
  a careful gardener usually makes a prized one.

The proofs are about calls that return, and don't rule out a panic. Indexes, arithmetic and
preconditions that the compiler can't prove safe are checked at run time.
