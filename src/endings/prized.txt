== The letter
00| A letter from the seed library                                       Packet 91
01| ──────────────────────────────────────────────────────────────────────────────
  | ~~~~~~~~~~~~~~~~~~~~~~~~~~~~~~~~~~~~~~~~~~~~~~~~~~~~~~~~~~~~~~~~~~~~~~~~~~~~~~
02|
03|   ╔══════════════╗   This is a healthy strain, and a far better beet than
04|   ║    PRIZED    ║   the one that we lent you. There's already a waiting
05|   ╚══════════════╝   list.
06|
07|
08|                                 Borrowed   Returned
  |                                 ~~~~~~~~   ~~~~~~~~
09|   Health
10|     Gene variants                     36         24    ✓ needs 20
11|     Seeds with a drought shield       12         13    ✓ needs 4
12|     Seeds with a rust shield          13         15    ✓ needs 4
13|     Seeds with a mildew shield        13          6    ✓ needs 4
14|
15|   The average plant
16|     Flavor                           6.5       11.1    +4.6
17|     Size                             6.5        9.4    +2.9
18|     Earliness                        6.5       11.6    +5.1
19|     In all                                             +12.6
20|
21|   A healthy strain is prized at +8, and an heirloom at +14.
  |   ~~~~~~~~~~~~~~~~~~~~~~~~~~~~~~~~~~~~~~~~~~~~~~~~~~~~~~~~~
22|
23| enter family chart  n new packet  r retry  ? rules  q quit
  |       ~~~~~~~~~~~~    ~~~~~~~~~~    ~~~~~    ~~~~~    ~~~~
== After Enter
00| The family chart                                                     Packet 91
01|                                             Flavor   Size   Earliness  Variety
02| 1 fair    ✿ ✿ ✿ ✿ ✿ ✿ o ✿ ✿ ✿ ✿ ✿ o o ✿ o      6.5    6.5         6.5       36
  |           ~           ~   ~       ~ ~   ~
03|             ├─┴─┼─┴─┼─┬─┼─┬─┴─┴─┼─────┴─┐
04| 2 fair    o ✿ ✿ ✿ ✿ ✿ ✿ ✿ ✿ o o ✿ o o o ✿      8.1    6.6         7.2       36
  |           ~   ~   ~         ~ ~   ~ ~ ~
05|             ├───┼─┬─┼─┼─┴─┴───┬─┼───┬───┘
06| 3 fair    ✿ ✿ ✿ ✿ ✿ ✿ ✿ o o ✿ ✿ ✿ o ✿ o o      8.9    7.5         7.1       36
  |           ~   ~         ~ ~ ~     ~   ~ ~
07|             ├───┼─┼─┴─┴───┬───┴─┴─┬─┘       lost Muddy, Thin, Shallow
08| 4 rust    ✿ ✿ ✿ ✿ ✿ ✿ o x ✿ o x o ✿ o o o      9.1    7.5         7.4       33
  |           ~   ~     ~ ~ ~   ~ ~ ~   ~ ~ ~
09|             └───┼─┼─┬───┬─┴───────┴─────┐   lost Airy, Sleepy
10| 5 drought o x ✿ ✿ ✿ ✿ ✿ ✿ ✿ o o o o o o ✿      8.8    8.8         8.1       31
  |           ~ ~ ~       ~   ~ ~ ~ ~ ~ ~ ~
11|             ┌───┴─┼─┴───┴─┬─────┬───────┘   lost Earthy, Bland, Hollow
12| 6 mildew  x ✿ ✿ ✿ ✿ ✿ ✿ x ✿ ✿ o ✿ ✿ o o o      9.6   10.2         9.4       28
  |           ~   ~ ~   ~ ~ ~   ~ ~   ~ ~ ~ ~
13|             └─────┼─────┬─┴─┬───┘
14| 7 rust    ✿ ✿ ✿ ✿ ✿ o o ✿ o ✿ ✿ o ✿ o o o      9.6    9.9        10.0       28
  |           ~ ~ ~ ~   ~ ~   ~   ~ ~ ~ ~ ~ ~
15|                   └─────┴─┬─┤               lost Brisk, Tough, Slow, Steady
16| 8 fair    ✿ ✿ ✿ ✿ ✿ ✿ ✿ ✿ ✿ ✿ o o o ✿ o o     10.7    9.9        10.6       24
  |           ~ ~ ~ ~ ~ ~ ~ ~     ~ ~ ~ ~ ~ ~
17|           ┌───────────────┴─┘
18| Returned  • • • • • • • • • • • • • • • •     11.1    9.4        11.6       24
  |           ^ ~ ~ ~ ~ ~ ~ ~ ~ ~ ~ ~ ~ ~ ~ ~
19| ──────────────────────────────────────────────────────────────────────────────
  | ~~~~~~~~~~~~~~~~~~~~~~~~~~~~~~~~~~~~~~~~~~~~~~~~~~~~~~~~~~~~~~~~~~~~~~~~~~~~~~
20| Ivy, child of Hilda and Hamid: flavor 9, size 11, earliness 13
21| Hidden genes: Waxy/Waxy leaves, Matted/Matted roots, Soft/Lush crown
22| x died  ✿ spared  o eaten  • returned    The arrow keys choose a plant.
  | ~~~~~~~~~~~~~~~~~~~~~~~~~~~~~~~~~~~~~~~~~~~~~~~~~~~~~~~~~~~~~~~~~~~~~~~
23| enter every variant  n new packet  r retry  ? rules  q quit
  |       ~~~~~~~~~~~~~    ~~~~~~~~~~    ~~~~~    ~~~~~    ~~~~
== After Right
00| The family chart                                                     Packet 91
01|                                             Flavor   Size   Earliness  Variety
02| 1 fair    ✿ ✿ ✿ ✿ ✿ ✿ o ✿ ✿ ✿ ✿ ✿ o o ✿ o      6.5    6.5         6.5       36
  |           ~           ~   ~       ~ ~   ~
03|             ├─┴─┼─┴─┼─┬─┼─┬─┴─┴─┼─────┴─┐
04| 2 fair    o ✿ ✿ ✿ ✿ ✿ ✿ ✿ ✿ o o ✿ o o o ✿      8.1    6.6         7.2       36
  |           ~   ~   ~         ~ ~   ~ ~ ~
05|             ├───┼─┬─┼─┼─┴─┴───┬─┼───┬───┘
06| 3 fair    ✿ ✿ ✿ ✿ ✿ ✿ ✿ o o ✿ ✿ ✿ o ✿ o o      8.9    7.5         7.1       36
  |           ~   ~         ~ ~ ~     ~   ~ ~
07|             ├───┼─┼─┼─┴───┬───┴─┴─┬─┘       lost Muddy, Thin, Shallow
08| 4 rust    ✿ ✿ ✿ ✿ ✿ ✿ o x ✿ o x o ✿ o o o      9.1    7.5         7.4       33
  |           ~   ~       ~ ~   ~ ~ ~   ~ ~ ~
09|             └─┬─┼─┼─┼─────┼───────┴─────┐   lost Airy, Sleepy
10| 5 drought o x ✿ ✿ ✿ ✿ ✿ ✿ ✿ o o o o o o ✿      8.8    8.8         8.1       31
  |           ~ ~         ~ ~   ~ ~ ~ ~ ~ ~
11|               ├─┴─┴─┼─┬───┼─┬─────┬─────┘   lost Earthy, Bland, Hollow
12| 6 mildew  x ✿ ✿ ✿ ✿ ✿ ✿ x ✿ ✿ o ✿ ✿ o o o      9.6   10.2         9.4       28
  |           ~ ~   ~ ~     ~     ~ ~   ~ ~ ~
13|             ┌─┴─┬───┴─┴───┴─┴─┬───┤
14| 7 rust    ✿ ✿ ✿ ✿ ✿ o o ✿ o ✿ ✿ o ✿ o o o      9.6    9.9        10.0       28
  |           ~   ~   ~ ~ ~ ~ ~ ~   ~   ~ ~ ~
15|           ┌─┴───┴─────────────┴───┴─┐       lost Brisk, Tough, Slow, Steady
16| 8 fair    ✿ ✿ ✿ ✿ ✿ ✿ ✿ ✿ ✿ ✿ o o o ✿ o o     10.7    9.9        10.6       24
  |             ~ ~ ~ ~ ~ ~ ~ ~ ~ ~ ~ ~   ~ ~
17|           └─┬───────────────────────┘
18| Returned  • • • • • • • • • • • • • • • •     11.1    9.4        11.6       24
  |           ~ ^ ~ ~ ~ ~ ~ ~ ~ ~ ~ ~ ~ ~ ~ ~
19| ──────────────────────────────────────────────────────────────────────────────
  | ~~~~~~~~~~~~~~~~~~~~~~~~~~~~~~~~~~~~~~~~~~~~~~~~~~~~~~~~~~~~~~~~~~~~~~~~~~~~~~
20| Ian, child of Huw and Hazel: flavor 12, size 11, earliness 13
21| Hidden genes: Waxy/Tender leaves, Deep/Matted roots, Soft/Lush crown
22| x died  ✿ spared  o eaten  • returned    The arrow keys choose a plant.
  | ~~~~~~~~~~~~~~~~~~~~~~~~~~~~~~~~~~~~~~~~~~~~~~~~~~~~~~~~~~~~~~~~~~~~~~~
23| enter every variant  n new packet  r retry  ? rules  q quit
  |       ~~~~~~~~~~~~~    ~~~~~~~~~~    ~~~~~    ~~~~~    ~~~~
== After Up
00| The family chart                                                     Packet 91
01|                                             Flavor   Size   Earliness  Variety
02| 1 fair    ✿ ✿ ✿ ✿ ✿ ✿ o ✿ ✿ ✿ ✿ ✿ o o ✿ o      6.5    6.5         6.5       36
  |           ~ ~         ~   ~       ~ ~   ~
03|             ┌─┴─┼─┴─┼─┬─┼───┴─┴─┼─────┴─┐
04| 2 fair    o ✿ ✿ ✿ ✿ ✿ ✿ ✿ ✿ o o ✿ o o o ✿      8.1    6.6         7.2       36
  |           ~   ~   ~       ~ ~ ~   ~ ~ ~
05|             ├───┼─┬─┴─┼─┴─────┬─┼───────┘
06| 3 fair    ✿ ✿ ✿ ✿ ✿ ✿ ✿ o o ✿ ✿ ✿ o ✿ o o      8.9    7.5         7.1       36
  |           ~   ~     ~   ~ ~ ~     ~ ~ ~ ~
07|             ├───┼─┼───┴───────┴─┘           lost Muddy, Thin, Shallow
08| 4 rust    ✿ ✿ ✿ ✿ ✿ ✿ o x ✿ o x o ✿ o o o      9.1    7.5         7.4       33
  |           ~   ~     ~ ~ ~ ~ ~ ~ ~ ~ ~ ~ ~
09|             └─┬─┼─┼─┐                       lost Airy, Sleepy
10| 5 drought o x ✿ ✿ ✿ ✿ ✿ ✿ ✿ o o o o o o ✿      8.8    8.8         8.1       31
  |           ~ ~         ~ ~ ~ ~ ~ ~ ~ ~ ~ ~
11|             ┌─┼─┴─┼─┘                       lost Earthy, Bland, Hollow
12| 6 mildew  x ✿ ✿ ✿ ✿ ✿ ✿ x ✿ ✿ o ✿ ✿ o o o      9.6   10.2         9.4       28
  |           ~     ~   ~ ~ ~ ~ ~ ~ ~ ~ ~ ~ ~
13|           ┌─┴─┴───┤
14| 7 rust    ✿ ✿ ✿ ✿ ✿ o o ✿ o ✿ ✿ o ✿ o o o      9.6    9.9        10.0       28
  |             ~ ~ ~   ~ ~ ~ ~ ~ ~ ~ ~ ~ ~ ~
15|           └─┬─────┘                         lost Brisk, Tough, Slow, Steady
16| 8 fair    ✿ ✿ ✿ ✿ ✿ ✿ ✿ ✿ ✿ ✿ o o o ✿ o o     10.7    9.9        10.6       24
  |           ~ ^ ~ ~ ~ ~ ~ ~ ~ ~ ~ ~ ~ ~ ~ ~
17|             └─┬─┬───┬─┬───┬───────┐
18| Returned  • • • • • • • • • • • • • • • •     11.1    9.4        11.6       24
  |           ~ ~     ~     ~   ~ ~ ~   ~ ~ ~
19| ──────────────────────────────────────────────────────────────────────────────
  | ~~~~~~~~~~~~~~~~~~~~~~~~~~~~~~~~~~~~~~~~~~~~~~~~~~~~~~~~~~~~~~~~~~~~~~~~~~~~~~
20| Hal, child of Greta and Gail: flavor 12, size 9, earliness 12
21| Hidden genes: Bitter/Waxy leaves, Deep/Deep roots, Soft/Soft crown
22| x died  ✿ spared  o eaten  • returned    The arrow keys choose a plant.
  | ~~~~~~~~~~~~~~~~~~~~~~~~~~~~~~~~~~~~~~~~~~~~~~~~~~~~~~~~~~~~~~~~~~~~~~~
23| enter every variant  n new packet  r retry  ? rules  q quit
  |       ~~~~~~~~~~~~~    ~~~~~~~~~~    ~~~~~    ~~~~~    ~~~~
== After another Enter
00| Every variant, season by season                                      Packet 91
01| ──────────────────────────────────────────────────────────────────────────────
  | ~~~~~~~~~~~~~~~~~~~~~~~~~~~~~~~~~~~~~~~~~~~~~~~~~~~~~~~~~~~~~~~~~~~~~~~~~~~~~~
02| Sugar      Bland            Mild +1          Sweet +2         Honey +3
  |                                 ~~~               ~~~              ~~~
03|            ▂▂▂▁▁···· lost   ▂▂▁▂▃▃▃▁▁ 6%     ▂▂▂▃▁▁▁▁▁ 6%     ▂▃▄▄▄▅▅▇▇ 88%
04| Aroma      Muddy            Earthy +1        Nutty +2         Spiced +3
  |                                   ~~~             ~~~               ~~~
05|            ▂▁▁······ lost   ▂▂▁▁▁···· lost   ▂▃▃▄▄▅▅▄▃ 38%    ▂▃▄▄▄▄▄▅▅ 63%
06| Leaves     Tender +1        Smooth           Waxy ◆           Bitter ◆◆
  |                  ~~~                             ~~                 ~~~
07| rust       ▂▂▁▂▂▂▂▁▁ 9%     ▂▃▃▂▁▁▁▁▁ 3%     ▂▂▂▃▃▅▆▆▇ 81%    ▂▂▂▃▃▂▁▂▁ 6%
  | ~~~~
08| Girth      Thin             Oval +1          Round +2         Giant +3
  |                                 ~~~               ~~~              ~~~
09|            ▂▂▁······ lost   ▂▃▂▄▃▂▁▁▁ 13%    ▂▃▄▃▄▄▅▅▅ 53%    ▂▁▂▁▂▃▃▃▃ 34%
10| Flesh      Hollow           Airy +1          Firm +2          Dense +3
  |                                 ~~~              ~~~               ~~~
11|            ▂▃▂▂▂···· lost   ▂▂▁▁····· lost   ▂▂▃▂▁▁▂▃▄ 50%    ▂▃▄▅▇▇▆▆▄ 50%
12| Roots      Shallow +1       Matted           Forked ◆         Deep ◆◆
  |                   ~~~                              ~~             ~~~
13| drought    ▂▂▁······ lost   ▂▃▃▄▄▄▄▃▄ 41%    ▂▂▂▃▂▁▁▁▁ 6%     ▂▂▃▃▃▄▅▅▅ 53%
  | ~~~~~~~
14| Sprout     Sleepy           Slow +1          Prompt +2        Eager +3
  |                                 ~~~                ~~~             ~~~
15|            ▂▂▁▁····· lost   ▂▃▃▂▁▁▁·· lost   ▂▂▃▃▃▃▂▁▁ 6%     ▂▃▃▄▅▅▆██ 94%
16| Growth     Idle             Steady +1        Brisk +2         Swift +3
  |                                   ~~~             ~~~              ~~~
17|            ▂▂▂▂▂▁▂▂▁ 9%     ▂▂▃▃▃▂▁·· lost   ▂▂▃▃▃▂▁·· lost   ▂▃▂▁▂▅▅▆█ 91%
18| Crown      Lush +1          Soft             Tough ◆          Wiry ◆◆
  |                ~~~                                ~~              ~~~
19| mildew     ▂▂▂▂▁▁▁▁▁ 13%    ▂▃▂▂▃▅▅▆▆ 66%    ▂▂▂▂▄▁▁·· lost   ▂▃▄▄▂▂▂▃▂ 22%
  | ~~~~~~
20| ──────────────────────────────────────────────────────────────────────────────
  | ~~~~~~~~~~~~~~~~~~~~~~~~~~~~~~~~~~~~~~~~~~~~~~~~~~~~~~~~~~~~~~~~~~~~~~~~~~~~~~
21| Each bar is one generation, and shows the variant's share of its gene.
  | ~~~~~~~~~~~~~~~~~~~~~~~~~~~~~~~~~~~~~~~~~~~~~~~~~~~~~~~~~~~~~~~~~~~~~~
22|
23| enter the letter  n new packet  r retry  ? rules  q quit
  |       ~~~~~~~~~~    ~~~~~~~~~~    ~~~~~    ~~~~~    ~~~~
