# Notes

## Open questions about the spec

- **What is a "healthy strain"?** The spec doesn't say. Here it's a packet that still has 20 of the
  36 gene variants, and in which at least 4 of the 16 seeds have a shield against each threat. It
  doesn't have to be better than the one you borrowed, though that earns a higher honor.
- **What if the household isn't fed?** The spec doesn't say. Here it puts up with one hungry winter,
  and eats the seed in the second, which ends the game.
- **Should the game say when it can no longer be won?** Here it doesn't. A season that's lost before
  its first choice is played out with no notice, and so is a game whose strain is already too narrow
  to be accepted. It could say so and offer to skip to the letter, but for a lost shield that would
  give a hidden gene away.
- **Should every way to quit ask first?** A game isn't saved. Here `q` asks, but not in a terminal
  that's too small, and Ctrl-C never does. Both could.

## What must always hold

1. Every seed gets one copy of each gene from each of two different plants that I spared last season.
2. A gene variant that has died out never comes back.
3. A plant that I eat feeds the household once, and has no offspring.
4. A choice is final, and only my own key makes it.
5. The library judges the packet that I really grew, after eight seasons, by the terms it gave me.
6. The family chart tells the truth about what I improved and what I lost.
7. A hidden gene stays hidden until something in the game reveals it.

## Other rules that a player would notice

- The borrowed packet has exactly eight copies of every variant, dealt at random among its seeds.
- Genes are passed on independently of one another, and never mutate.
- The spared plants take turns as the mother, and the father is any other of them, at random. With
  fewer than two, the strain ends. Sparing a plant doesn't promise that both of its copies go on.
- There are nine genes of four variants each. A trait is the sum of two visible genes, at 0 to 3
  points a copy, and one hidden gene, whose softest variant adds a point and whose two hardiest give
  one shield and two.
- A plant makes 2 + (2 × size + flavor) / 7 meals, rounded down. If it's ailing or inbred, it makes
  half of that, rounded up. It's inbred if six or more of its genes have two identical copies.
- A plant with no shield from the year's threat lives with a chance of its earliness in 20. A dead
  plant is neither dinner nor a parent.
- The first two years are fair. The other six, in a random order, are a drought, a rust, a mildew,
  one of those again and two fair years. The player is told one year ahead.
- The pantry starts full, with 12 meals. A shortfall isn't carried over. The winter after the eighth
  season counts like any other, and two hungry winters needn't be in a row.
- The library judges the 16 seeds from the eighth season's crosses. A healthy strain is prized if
  its average plant has gained 8 points over the three traits, and an heirloom at 14.
- The count of variants includes the hidden ones, and a season's count includes plants that died.
  A hidden variant that's lost isn't named until the game is over.
- A dry year or a blight reveals only the gene that shields from it, and only in that season's
  plants. Hidden genes always count toward a plant's traits and toward whether it's inbred.
- The game asks before the choice that makes it certain to end this season with nothing to return.
  On a last chance, that includes a choice after which the row can't both feed the household and
  leave two parents. It doesn't ask in a season that's already lost, or before a choice that only
  makes the library's refusal certain.
- In a terminal that's too small, only `q` and Ctrl-C work.
- Each average and each change is rounded to a tenth by itself, so the figures on a page needn't add
  up. The verdict goes by the exact gain, and always agrees with the letter's "In all".
