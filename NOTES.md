# Notes

## What must always hold

1. Every seed gets one copy of each gene from each of two different plants that I spared last season.
2. A gene variant that has died out never comes back.
3. A plant that I eat feeds the household once, and has no offspring.
4. A choice to eat or spare is final, and only my own key makes it.
5. The library judges the packet that I really grew, after eight seasons, by the terms it gave me.
6. The family chart tells the truth about what I improved and what I lost.
7. A hidden gene stays hidden until the weather or the lens reveals it, or the game is over. No page
   gives it away, not even by a mark or the lack of one.
8. Each hand cross gives two seeds of just the mother and father that I picked, and every spared
   plant is a parent of at least one seed.
9. Looking and trying things cost nothing and gain nothing: the same packet, choices and final
   crosses give the same game, whatever I looked at or took back, and however often I opened the
   chart.
10. Whatever the chart tells me about a past season during a game is still true on the chart at the
    end.
11. A variant on a plant's card goes unmarked only if I've been shown it on another plant that I
    spared this season.
12. A finished game is replaced only after my yes to the question about that.

## Other rules that a player would notice

README.md has the keys, and the terms of the household and the library.

- The borrowed packet has exactly eight copies of every variant, dealt at random among its seeds.
- Genes are passed on independently of one another, and never mutate.
- The bees set every seed that a hand cross doesn't. The spared plants take turns as the mother,
  beginning with those in no hand cross, and the father is any other spared plant, at random.
  Sparing a plant doesn't promise that both of its copies go on.
- A trait is the sum of two visible genes, at 0 to 3 points a copy, and one hidden gene, whose
  softest variant adds a point and whose two hardiest give one shield and two.
- A plant makes 2 + (2 × size + flavor) / 7 meals, rounded down. If it's ailing or inbred, it makes
  half of that, rounded up. It's inbred if six or more of its genes have two identical copies.
- A plant with fewer than two shields from the year's threat ails, and one with none lives with a
  chance of its earliness in 20. A dead plant is neither dinner nor a parent.
- The first two years are fair. The other six, in a random order, are a drought, a rust, a mildew,
  one of those again and two fair years. The player is told one year ahead.
- The pantry starts full, with 12 meals. A shortfall isn't carried over. The winter after the eighth
  season counts like any other, and two hungry winters needn't be in a row.
- The count of variants includes the hidden ones, and a season's count includes plants that died.
  Until the game is over, the winter report and the note above a row of the chart count the hidden
  variants that were lost, and name only visible ones.
- A dry year or a blight reveals only the gene that shields from it, and only in that season's
  plants. Hidden genes always count toward a plant's traits and toward whether it's inbred.
- On a card, a variant that's known only through the lens has a `?`, unless this season's lens has
  also shown it in another spared plant. A line explains it, above the one for `•` or `!`. Those two
  marks are for a variant that no other spared plant has, in a visible gene or the one that the
  season's weather reveals. In the garden it's `•` if another undecided plant has the variant, and
  otherwise `!`. On the crossing page it's always `!`.
- The game asks before the choice that makes it certain to end this season with nothing to return.
  On a last chance, that includes a choice after which the row can't both feed the household and
  leave two parents. It doesn't ask in a season that's already lost, or before a choice that only
  makes the library's refusal certain.
- After a game, `n` and `r` first ask, saying that the letter and chart won't be kept, and giving the
  packet's number. `n` or Escape goes back to exactly where the player was, and no other game key
  but `y` works behind the question.
- `q` asks first from a game's first choice until its letter. In a terminal that's too small, only
  `q` and Ctrl-C work, and neither asks.
- The letter says LOST if there were too few parents, and EATEN if a hungry household ate the seed.
  After either, a line under the chart's last row says that the strain ended there, and that the
  row's variety went with it. The legend has no "returned". The page of variants keeps that row's
  bars and shares, and says in which season the strain ended, and that none of them went on.
- Each figure is rounded by itself, so those on a page needn't add up. Averages and changes go to a
  tenth, and shares to a whole percent, with a half going up. The verdict goes by the exact gain,
  and always agrees with the letter's "In all".

### Crossing by hand

- The crossing page always opens on the first spared plant, with no mother picked.
- It shows one spared plant at a time: its name, parents, health, traits and known genes.
- It shares the season's three looks through the lens with the garden, and what they showed.
- While a mother is picked, any other plant shows the traits to expect of their seed, which are the
  average of the two. It says "siblings" if they share both parents, either way round, and "half
  siblings" if they share one. Plants from the library's packet are neither.
- A plant or a pair may be crossed more than once. Of the 16 seeds, the bees need one for each
  spared plant that's in no hand cross. If a cross is refused, the page says why, and the mother
  stays picked.
- Crosses can be taken back, the latest first, until the seed is gathered. That leaves a picked
  mother picked. Leaving the page keeps the crosses, and lets her go. Crosses never carry over to
  another season or game.
- The winter report names each hand cross, and says that the bees crossed only the plants that are
  parents of the bees' seeds. A seed from a hand cross is called "hand-crossed" on its card, on the
  crossing page and in its details on the family chart.

### The family chart during a game

- It has the seasons so far, this one included. The cursor starts on the plant that's up or shown,
  or at the flowers on this season's first plant.
- Enter goes to the page of variants, and from there back to the game. Escape or `f` goes back from
  either page, to exactly where the player was. `?` and `q` work as in the garden, the arrows move
  the cursor on the first page, and no other key does anything.
- An undecided plant is "growing". One that hasn't come up yet has no details, no "hand-crossed"
  label and no line, and is never lit as family. It counts in its row's figures. A plant that died
  has its details and lines from the start of its season.
- A plant's details show the hidden gene that its own season's weather revealed, and all three if
  it has been under the lens this season. Any other is a "?", even if a past season's lens showed it.
- On the page of variants, a hidden variant has a bar only for a season whose weather showed it in
  some plant, and a "?" for any other. It has a name once it has a bar, and a percentage only if it
  has a bar this season.
