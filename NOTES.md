# Notes

## Open questions about the spec

- **What is a "healthy strain"?** The spec doesn't say. Here it's a packet that still has 20 of the
  36 gene variants, and in which at least 4 of the 16 seeds have a shield against each threat. It
  doesn't have to be better than the one you borrowed, though that earns a higher honor.
- **What if the household isn't fed?** The spec doesn't say. Here it puts up with one hungry winter,
  and eats the seed in the second, which ends the game.

## What must always hold

1. Every seed gets one copy of each gene from each of two different plants that I spared last season.
2. A gene variant that has died out never comes back.
3. A plant that I eat feeds the household once, and has no offspring.
4. A choice is final, and only my own key makes it.
5. The library judges the packet that I really grew, after eight seasons, by the terms it gave me.
6. The family chart tells the truth about what I improved and what I lost.
7. A hidden gene stays hidden until something in the game reveals it.

## Other rules that a player would notice

- The borrowed packet has exactly eight copies of every variant, dealt at random among its seeds.
- Genes are passed on independently of one another, and never mutate.
