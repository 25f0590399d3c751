# Reviews

## 2027-01-07, of bd81924

**No bug found.**

### What I tried

All of it was in the built program, on a terminal of 80 by 24 unless it says otherwise.

- 600 whole games (packets 0 to 599), with random choices, looks through the lens, hand crosses and
  take-backs. They ended in every way but HEIRLOOM. In 23, a bad year killed 15 or all 16 plants.
- In those games, a separate model read the screens and checked inheritance, traits, meals, hunger,
  the marks beside scarce variants, refused crosses, and when the game asks before a choice.
- The chart was opened 10,721 times in them. Its marks, figures, lines, details and bars agreed with
  the chart at the end. It showed no hidden gene early, and no details or lines for a plant that
  hadn't come up. Closing it always brought back the same screen.
- Each game was also played, without `f`, in the program from before the chart opened during a game.
  The plants, the winters, the letter and both pages of the final chart were the same.
- The chart with a mother picked, keys pressed behind a question, a double yes, 16 flowers with a
  fifth cross, bursts of random keys, a paste, capitals, Alt and Ctrl keys, and SIGTERM.
- Terminals from 1 by 1 to 300 by 100, shrinking one during a game and during a question, no
  terminal, and the largest, a negative and a malformed packet number.

### For the owner to decide

These aren't bugs, since NOTES.md or the ticket allows each one, but they could hurt a player.

1. **A game can be thrown away with no question.** In packet 91, play into season 2, narrow the
   terminal to 79 columns, and press `q`. The program quits at once, and a game isn't saved. Ctrl-C
   does the same at any size. Should they ask, as `q` usually does?
2. **A game that can't be won goes on.** In packet 1, spare the first two plants of each row and eat
   the rest. Variety is 18 from season 4, so the library is sure to refuse. Nothing asks before the
   choice that does it, and five more seasons are played. Winter does show the variety beside the 20
   that's wanted. Should the game say that it's lost?
3. **One Enter too many on the chart gathers the seed.** At the flowers, press `f` and then Enter
   three times. The third ends the season, with no chance left to cross by hand. Should it ask?
4. **The chart forgets the lens.** In packet 91, press `l` on Ada, and the chart shows her three
   hidden genes. In season 2 it shows "?" for all three, just when her children are being chosen.
   NOTES.md already asks about this, and about hiding those genes at all.

A small one: the page of variants rounds its percentages down. 15 copies of 32 is "46%", not 47%,
and a gene's four shares can add up to 97%.
