# Reviews

## 2027-01-07, of bd81924

**No bug found.**

### What I tried

All of it was in the built program, on a terminal of 80 by 24 unless it says otherwise.

- 600 whole games (packets 0 to 599), with random choices, looks through the lens, hand crosses and
  take-backs. They ended in every way but HEIRLOOM. In 23, a bad year killed 15 or all 16 plants.
- In those games, a separate model read the screens and checked inheritance, traits, meals, hunger,
  the marks beside scarce variants, refused crosses, and when the game asks before a choice.
- The chart was opened 10,721 times in them. Its marks, figures, lines, details and bars agreed with
  the chart at the end. It showed no hidden gene early, and no details or lines for a plant that
  hadn't come up. Closing it always brought back the same screen.
- Each game was also played, without `f`, in the program from before the chart opened during a game.
  The plants, the winters, the letter and both pages of the final chart were the same.
- The chart with a mother picked, keys pressed behind a question, a double yes, 16 flowers with a
  fifth cross, bursts of random keys, a paste, capitals, Alt and Ctrl keys, and SIGTERM.
- Terminals from 1 by 1 to 300 by 100, shrinking one during a game and during a question, no
  terminal, and the largest, a negative and a malformed packet number.

### For the owner to decide

These aren't bugs, since NOTES.md or the ticket allows each one, but they could hurt a player.

1. **A game can be thrown away with no question.** In packet 91, play into season 2, narrow the
   terminal to 79 columns, and press `q`. The program quits at once, and a game isn't saved. Ctrl-C
   does the same at any size. Should they ask, as `q` usually does?
2. **A game that can't be won goes on.** In packet 1, spare the first two plants of each row and eat
   the rest. Variety is 18 from season 4, so the library is sure to refuse. Nothing asks before the
   choice that does it, and five more seasons are played. Winter does show the variety beside the 20
   that's wanted. Should the game say that it's lost?
3. **One Enter too many on the chart gathers the seed.** At the flowers, press `f` and then Enter
   three times. The third ends the season, with no chance left to cross by hand. Should it ask?
4. **The chart forgets the lens.** In packet 91, press `l` on Ada, and the chart shows her three
   hidden genes. In season 2 it shows "?" for all three, just when her children are being chosen.
   NOTES.md already asks about this, and about hiding those genes at all.

A small one: the page of variants rounds its percentages down. 15 copies of 32 is "46%", not 47%,
and a gene's four shares can add up to 97%.

## 2027-01-07, a second review, of 753eb2f

**No bug found.**

### What I tried

I looked where the first review didn't. The search and the statistics called the game's rules from a
scratch program. The rest was in the built program, on a terminal of 80 by 24.

- **HEIRLOOM.** A search that could see ahead reached it in 35 of packets 0 to 39. I replayed some of
  those games by keys, and read one's last winter, its letter and both pages of its chart.
- **Both sides of each of the library's terms,** in four whole games apiece: 19 and 20 variants, 3
  and 4 shielded seeds, and gains of exactly 8 and 14, and a sixteenth short of each. Every letter
  was right, and agreed with the plants' own traits on the chart.
- **Whether the luck is fair,** in 10,000 games with hand crosses. Each copy of a gene goes on half
  the time, whatever its neighbor does. The packets, the weather, ailing, the odds of dying, the
  order of coming up and the bees' mothers and fathers are all as the rules say.
- **Starting again.** `r`, from the letter and from each page of the chart, replays a game screen for
  screen, with its looks and crosses. The number of a packet from `n` opens on the same garden.
- **The terminal.** Ctrl-Z, `bg` and `fg` with a question open and a mother picked. SIGHUP, SIGINT,
  SIGQUIT, closing the terminal, piped input and output, NO_COLOR, and other values of TERM.
- **Input that resembles a key.** Clicks, the wheel, keypad codes and a terminal's replies, some with
  `e`, `s`, `l` or `q` inside, as well as accented letters and bad UTF-8. None made a move.

### For the owner to decide

The first review's four questions are still open. These two aren't bugs either.

1. **A gene under the lens is never marked as scarce.** In packet 91, press `l` on Ada. Her visible
   variants have the dot for "None of your spared plants has this yet". Deep, Wiry and her other
   hidden ones don't, though nothing has been spared. That keeps other plants' genes secret, but a
   rare shield looks just like one that's already safe. NOTES.md gives this rule only for the
   crossing page, and no screen does. Should those genes have a mark for "not known"?
2. **`n` and `r` drop a finished game without asking.** One stray key on the letter or the chart
   loses both, and after `n` the old packet's number is gone too. Should they ask?

Two small ones. README.md says that `f` and Escape close the chart, but after a game they don't,
which is as the ticket asks. And if a terminal begins a paste and never ends it (`ESC [200~` alone),
keys are ignored, even Ctrl-C eight seconds later. A working terminal doesn't send that.
