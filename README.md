# Save Seed or Eat It

This is a gardening game for the terminal. You borrow 16 beet seeds from a seed library, and have to
return a healthy strain eight seasons later. Each plant is either dinner or a parent. If you spare
only the best, you drain the variety that dry years and blights will call for.

## How to play

Run `stet build`, and then `tmp/main` in a terminal of at least 80 by 24. That borrows a random
packet. If you add a number, you always get that packet's seeds and weather. A game isn't saved.

Each season's row comes up a plant at a time, the earliest first, and you eat or spare each one. The
household needs 24 meals a season, and up to 12 more keep in the pantry. You lose in a second hungry
winter, or if you spare fewer than two plants in a season. The bees cross the spared plants, and you
may make up to four crosses a season by hand.

A plant has nine genes, and each gene comes in four variants. Three of the genes are hidden, and may
shield the plant from drought, rust or mildew. A bad year reveals its own gene, and your lens
reveals all three. A `•`, `!` or `?` marks a variant that you haven't seen on another spared plant.

The library accepts a strain that still has 20 of the 36 variants, and 4 seeds with a shield from
each threat. It's prized if the average plant has also gained 8 points over flavor, size and
earliness together, and an heirloom at 14. A family chart shows what you improved and what you lost.

| Key | What it does |
|-|-|
| `e`, `s` | Eat the plant, or spare it to flower |
| `l` | Look at its hidden genes through the lens, three times a season |
| `h` | Open the crossing page, once every plant is decided, unless gathering the seed would lose the game |
| Space, `u` | On that page, pick the mother and then the father, or take back the latest cross |
| `f` | During a game, open the family chart from the garden or the crossing page, or close it |
| Arrows | Move along the spared plants, or trace a plant's family on the chart |
| Enter | Gather the seed, close the crossing page, or go on to the next page |
| Escape | Close the crossing page, or the chart during a game |
| `n`, `r` | After a game, borrow a new packet, or retry this one. Each asks first |
| `?`, `q` | Show the rules, or quit. Ctrl-C quits without asking |

### A first season

1. Run `tmp/main 91`, and press Enter to leave the rules. Ada is the first plant up.
2. Type `sseess`. That spares Ada and Abe, eats Agnes and Alf, and spares Alma and Amos.
3. Press `e` ten times to eat the rest, and then Enter to gather the seed.

The winter report then says this. No spared plant had Airy or Idle, so they'll never come back.

    The household was fed, with 12 meals left in the
    pantry.

    The bees crossed Ada, Abe, Alma and Amos.

    Flavor     ■■■■■■········   6.3  -0.2
    Size       ■■■■■■■·······   6.6  +0.1
    Earliness  ■■■■■■■■■·····   8.8  +2.3

    Variety    34 of 36, and the library wants 20.
    Gone for good: Airy and Idle.

    The almanac says to expect a fair year.

## What's proved

`stet prove` shows that these hold in every game. The proofs don't rule out a panic, and they trust
the terminal library to say which key was pressed.

- Every seed that you breed gets one copy of each gene from each of two different plants that you
  spared, so an eaten plant has no offspring. Every spared plant is a parent, unless you lose in
  that season. A variant that has died out never returns.
- A fair year harms no plant, and a bad one kills none that has a shield against it.
- Only `e` eats a plant and only `s` spares one, or else a `y` to the question about that choice.
  The choice is final, and reaches only the plant that's up.
- An eaten plant adds its meals once, and a spared one adds none. The pantry keeps what's left
  after 24 meals, up to 12.
- Each hand cross gives just two seeds of its mother and father. It's refused just when it would be
  the fifth, or would leave the bees too few seeds for the other spared plants. Making one or taking
  one back changes nothing in the game but the list of crosses, not even the luck to come.
- Gathering the seed loses the game just when fewer than two plants were spared, or it's the second
  hungry winter. The library judges the eighth season's seed, by the terms above.
- A row's variety, traits, shielded seeds and lost variants are counted correctly.
- A game is started afresh only after a `y` to the question about that. During a game, opening the
  chart, moving on it and closing it change nothing in the game.
- A variant of the plant that's up, or of a spared one, goes unmarked just when it has been revealed
  on another spared plant. Otherwise it has a `?` just when only the lens has revealed it.
- Until the game is over, the garden, the crossing page and the chart look up a hidden variant's
  name only if it has been revealed. The winter report never looks one up.

## What's only tested

`stet test --scripts` tries these on examples and generated games.

- The pages' words and figures agree with a plain model of the game. That includes which of `•` and
  `!` a variant gets, and the lines that explain the marks.
- A hidden gene doesn't show in another way, such as a color or the picture. With no lens, two games
  that differ only in their shields against a threat look the same until it comes.
- Each key makes its move once and does nothing else, and a cross is of the two plants you picked.
- The lens has three looks, and starts afresh each season.
- The game asks before you quit partway or make a choice that would end it early, and a no puts you
  back where you were. Nothing but gathering the seed loses a game.
- Inheritance is fair. The borrowed packet, the weather, each plant's meals, the harm of a bad year
  and the bees' choices are as NOTES.md says.
- Over 60 packets, sparing only the best three plants never makes a healthy strain, and a careful
  gardener usually makes a prized one.
