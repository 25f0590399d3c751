# Save Seed or Eat It

A gardening game for the terminal. You borrow 16 beet seeds from a seed library, and have to return
a healthy strain eight seasons later. Plants come up one at a time, and each is either dinner or a
parent. Spare only the best, and you'll drain the variety that dry years and blights call for. The
bees cross the plants that you spare, and you can make up to four crosses a season by hand. A family
chart shows what you improved and what you lost. You can open it as you play, but until the game is
over it leaves out the hidden genes that nothing has revealed.

    stet build       # writes tmp/main
    tmp/main         # borrows a random packet
    tmp/main 4321    # the same number always gives the same seeds and weather

It needs a terminal of at least 80 by 24. A game isn't saved.

| Key | What it does |
|-|-|
| `e`, `s` | Eat the plant, or spare it to flower |
| `l` | See its hidden genes through the lens, three times a season |
| `h` | Open the crossing page, once every plant is decided |
| Left, Right | On that page, move along the spared plants |
| Space, `u` | Pick the mother and then the father, or take back the latest cross |
| `f` | Open the family chart, from the garden or the crossing page. Like Escape, it also closes it |
| Enter | Go on to the next screen. Like Escape, it also closes the crossing page |
| Arrows | Trace a plant's ancestors and descendants on the family chart |
| `n`, `r` | After a game, borrow a new packet, or retry this one |
| `?`, `q` | Show the rules, or quit |

## What's proved

- Every seed that you grow after the first season gets one copy of each gene from each of two
  different plants that you spared the season before. So an eaten plant has no offspring.
- Each hand cross gives just two hand-crossed seeds, of its mother and father, and no other seed is
  hand-crossed. Every spared plant is a parent of at least one seed. A new season has no crosses.
- A cross is refused just when it would be the fifth, or would leave the bees fewer seeds than there
  are spared plants in no hand cross. The words that say why are only tested.
- A cross is made only after Space, of the mother that's picked and the plant that's shown, and is
  taken back only after a `u`. Which plants the keys pick and show is only tested.
- Making a cross, having one refused and taking back the latest change nothing in the game but the
  list of crosses, and draw no random number. That the other keys on the page leave the seeds alone
  is only tested.
- A variant that has died out never returns, and nor does one that no spared plant carries.
- Eating a plant adds its meals to the household's food once, and sparing it adds none. The pantry
  starts with 12, and keeps just the meals beyond the 24 that were needed, up to 12. A plant makes
  from 1 to 8 meals. Just how many is only tested.
- A game ends early just when a season leaves fewer than two spared plants, or is the second with
  fewer than 24 meals.
- A fair year harms no plant, and a bad one kills none that has a shield against it.
- No later move in a game changes a plant that was eaten or spared, or that died.
- A plant is eaten only after an `e`, and spared only after an `s`, or else after a `y` to the
  question about that choice. A choice reaches only the plant that's up. No other choice is made
  while a question is open, and a yes closes it. This trusts the terminal library to say which key
  was pressed. That a key does work, and that only `n` and `r` start a game afresh, are only tested.
- Each row, and the packet that goes back, is exactly the seed that the row before it set, with none
  dropped or doubled. The packet goes back only after eight seasons, with every plant decided.
- The letter's verdict compares that packet with the borrowed one. It's a refusal just when the
  packet has fewer than 20 variants, or fewer than 4 seeds shielded from some threat. Otherwise it's
  prized at a gain of 8 points a plant, and an heirloom at 14. The words and figures on the letter,
  and that the page of rules gives the same terms, are only tested.
- A row's variety, trait totals, shielded seeds, copies of each variant and lost variants are
  counted correctly. Putting them on a screen is only tested.
- The garden and the crossing page call `Variant.title` or `effect`, for a variant's name or what it
  gives, only if the plant that's shown has it, and it's visible or the weather or the lens has
  revealed it. The winter report calls `Variant.title` for no hidden variant. Other ways to give a
  gene away, such as reading the table of genes, a mark, a count, a color or the picture, are only
  tested.
- During a game, the family chart calls `Variant.title` for a hidden variant only if the chosen
  plant has it, and its own season's weather or this season's lens has revealed it. The page of
  variants calls `Variant.title` or `effect` for one only if some season's weather has revealed it
  in a plant, and `copies` only for a season that revealed its gene. Other ways are only tested.
- During a game, opening the chart, and any key while it's open, leave the game, its random numbers,
  the lens and the page behind the chart as they were. That `f` does nothing but open it, and that
  the question about quitting changes nothing, are only tested.
- The lens is used only after an `l`, on the plant that's up or that the crossing page shows, and
  forgets it when the season ends.

## What's only tested

- That inheritance is fair, what the borrowed packet holds, which plants ail in a bad year, and how
  many of those with no shield die.
- The order in which the bees take their mothers, and that with no hand cross a packet grows as it
  did before there were any.
- When `h` opens the crossing page, and all that the page shows. It's compared with a plain model
  (src/pairing.tests) under random keys.
- The question before a choice that would end the game early. It's tested by trying every way to
  finish some thin rows.
- The garden, the winter report, the letter and both pages of the family chart. They're compared
  with a plain model (src/model.tests) in generated games.
- When `f` opens the chart, where its cursor starts and which keys close it. That a plant that
  hasn't come up has no details or lines, and that what the chart says of a past season is still
  true at the end.
- That hidden genes don't show in any other way. Two games that differ only in their shields against
  a threat have to look the same until it comes, with no lens. That includes both pages of the
  family chart, which show every gene only once the game is over.
- The balance. Over 60 packets, sparing only the best three plants never makes a healthy strain, and
  a careful gardener usually makes a prized one.

The proofs are about calls that return, and don't rule out a panic. Indexes, arithmetic and
preconditions that the compiler can't prove safe are checked at run time.
