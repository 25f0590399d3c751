# Save Seed or Eat It

A gardening game for the terminal. You borrow 16 beet seeds from a seed library, and have to return
a healthy strain eight seasons later. Plants come up one at a time, and each is either dinner or a
parent. Spare only the best, and you'll drain the variety that dry years and blights call for. At
the end, a family chart shows what you improved and what you lost.

    stet build       # writes tmp/main
    tmp/main         # borrows a random packet
    tmp/main 4321    # the same number always gives the same seeds and weather

It needs a terminal of at least 80 by 24. A game isn't saved.

| Key | What it does |
|-|-|
| `e`, `s` | Eat the plant, or spare it to flower |
| `l` | See its hidden genes through the lens, three times a season |
| Enter | Go on to the next screen |
| Arrows | Trace a plant's ancestors and descendants on the family chart |
| `n`, `r` | After a game, borrow a new packet, or retry this one |
| `?`, `q` | Show the rules, or quit |

## What's proved

- Every seed that you grow after the first season gets one copy of each gene from each of two
  different plants that you spared the season before. So an eaten plant has no offspring.
- A variant that has died out never returns, and nor does one that no spared plant carries.
- Eating a plant adds its meals to the household's food once, and sparing it adds none. Only meals
  that weren't needed carry over. How many meals a plant makes is only tested.
- No later move in a game changes a plant that was eaten or spared, or that died.

## What's only tested

- That inheritance is fair, and what the genes and the weather do to a plant.
- When a game is lost, and the library's verdict. Both have claims, but those share their counting
  with the code.
- The screens and keys: that the charts match the game, that hidden genes stay hidden, and that only
  your own key makes a choice.
- The balance. Over 60 packets, sparing only the best three plants never makes a healthy strain, and
  a careful gardener usually makes a prized one.

Indexes and arithmetic that the compiler can't prove safe are checked at run time.
