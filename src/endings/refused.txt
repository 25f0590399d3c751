== The letter
00| A letter from the seed library                                       Packet 91
01| ──────────────────────────────────────────────────────────────────────────────
  | ~~~~~~~~~~~~~~~~~~~~~~~~~~~~~~~~~~~~~~~~~~~~~~~~~~~~~~~~~~~~~~~~~~~~~~~~~~~~~~
02|
03|   ╔══════════════╗   Too much has been bred out of this strain. It may do
04|   ║    REFUSED   ║   well in a kind year, but we can't lend it to anyone who
05|   ╚══════════════╝   will depend on it.
06|
07|
08|                                 Borrowed   Returned
  |                                 ~~~~~~~~   ~~~~~~~~
09|   Health
10|     Gene variants                     36          9    ✗ needs 20
11|     Seeds with a drought shield       12          0    ✗ needs 4
12|     Seeds with a rust shield          13          0    ✗ needs 4
13|     Seeds with a mildew shield        13          0    ✗ needs 4
14|
15|   The average plant
16|     Flavor                           6.5       12.0    +5.5
17|     Size                             6.5       14.0    +7.5
18|     Earliness                        6.5       14.0    +7.5
19|     In all                                             +20.5
20|
21|   A healthy strain is prized at +8, and an heirloom at +14.
  |   ~~~~~~~~~~~~~~~~~~~~~~~~~~~~~~~~~~~~~~~~~~~~~~~~~~~~~~~~~
22|
23| enter family chart  n new packet  r retry  ? rules  q quit
  |       ~~~~~~~~~~~~    ~~~~~~~~~~    ~~~~~    ~~~~~    ~~~~
== After Enter
00| The family chart                                                     Packet 91
01|                                             Flavor   Size   Earliness  Variety
02| 1 fair    ✿ o ✿ ✿ o o o o o o o o o o o o      6.5    6.5         6.5       36
  |             ~     ~ ~ ~ ~ ~ ~ ~ ~ ~ ~ ~ ~
03|           └───┼─┼───────────────┐           lost Sweet, Prompt and 4 more
04| 2 fair    o o ✿ ✿ o o o o o o o ✿ o o o o      7.2    9.0         8.4       30
  |           ~ ~     ~ ~ ~ ~ ~ ~ ~   ~ ~ ~ ~
05|           ┌───┴─┼───────────────┘           lost Round, Mild, Airy and 3 more
06| 3 fair    ✿ o ✿ ✿ o o o o o o o o o o o o      7.3   11.2         9.9       24
  |             ~ ~   ~ ~ ~ ~ ~ ~ ~ ~ ~ ~ ~ ~
07|           └─────┼─┐                         lost Spiced, Tough and 3 more
08| 4 rust    ✿ o o ✿ ✿ o o o o o o o o o o o      7.4   12.2        11.9       19
  |           ~ ~ ~     ~ ~ ~ ~ ~ ~ ~ ~ ~ ~ ~
09|                 ├─┴───────┬───────┐         lost Wiry, Firm, Earthy, Slow
10| 5 drought o o o ✿ o o o o ✿ o o o ✿ o o o      9.8   12.9        13.4       15
  |           ~ ~ ~   ~ ~ ~ ~   ~ ~ ~   ~ ~ ~
11|           ┌───┬─┼─────────┴───────┘         lost Bitter, Bland
12| 6 mildew  ✿ x ✿ ✿ o o x o x o o o o x x x     11.6   12.9        13.3       13
  |             ~     ~ ~ ~ ~ ~ ~ ~ ~ ~ ~ ~ ~
13|           └───┴─┴─┬─────────────────┐       lost Brisk
14| 7 rust    o x o o ✿ ✿ x o x o o x o ✿ o o     11.7   12.7        14.0       12
  |           ~ ~ ~ ~   ~ ~ ~ ~ ~ ~ ~ ~   ~ ~
15|             ┌─────┼─────────────────┘       lost Deep
16| 8 fair    o ✿ o o ✿ o o o o o ✿ o o o o o     11.9   13.4        14.0       11
  |           ~   ~ ~   ~ ~ ~ ~ ~ ~ ~ ~ ~ ~ ~
17|           ┌─┴─────┘                         lost Waxy, Forked
18| Returned  • • • • • • • • • • • • • • • •     12.0   14.0        14.0        9
  |           ^ ~ ~ ~ ~ ~ ~ ~ ~ ~ ~ ~ ~ ~ ~ ~
19| ──────────────────────────────────────────────────────────────────────────────
  | ~~~~~~~~~~~~~~~~~~~~~~~~~~~~~~~~~~~~~~~~~~~~~~~~~~~~~~~~~~~~~~~~~~~~~~~~~~~~~~
20| Ivy, child of Holly and Hal: flavor 12, size 14, earliness 14
21| Hidden genes: Tender/Tender leaves, Shallow/Shallow roots, Lush/Lush crown
22| x died  ✿ spared  o eaten  • returned    The arrow keys choose a plant.
  | ~~~~~~~~~~~~~~~~~~~~~~~~~~~~~~~~~~~~~~~~~~~~~~~~~~~~~~~~~~~~~~~~~~~~~~~
23| enter every variant  n new packet  r retry  ? rules  q quit
  |       ~~~~~~~~~~~~~    ~~~~~~~~~~    ~~~~~    ~~~~~    ~~~~
== After Right
00| The family chart                                                     Packet 91
01|                                             Flavor   Size   Earliness  Variety
02| 1 fair    ✿ o ✿ ✿ o o o o o o o o o o o o      6.5    6.5         6.5       36
  |             ~     ~ ~ ~ ~ ~ ~ ~ ~ ~ ~ ~ ~
03|           └───┼─┼───────────────┐           lost Sweet, Prompt and 4 more
04| 2 fair    o o ✿ ✿ o o o o o o o ✿ o o o o      7.2    9.0         8.4       30
  |           ~ ~     ~ ~ ~ ~ ~ ~ ~   ~ ~ ~ ~
05|           ┌───┴─┼───────────────┘           lost Round, Mild, Airy and 3 more
06| 3 fair    ✿ o ✿ ✿ o o o o o o o o o o o o      7.3   11.2         9.9       24
  |             ~ ~   ~ ~ ~ ~ ~ ~ ~ ~ ~ ~ ~ ~
07|           └─────┼─┐                         lost Spiced, Tough and 3 more
08| 4 rust    ✿ o o ✿ ✿ o o o o o o o o o o o      7.4   12.2        11.9       19
  |           ~ ~ ~     ~ ~ ~ ~ ~ ~ ~ ~ ~ ~ ~
09|                 ├─┴───────┬───────┐         lost Wiry, Firm, Earthy, Slow
10| 5 drought o o o ✿ o o o o ✿ o o o ✿ o o o      9.8   12.9        13.4       15
  |           ~ ~ ~   ~ ~ ~ ~   ~ ~ ~   ~ ~ ~
11|           ┌───┬─┼─────────┴───────┘         lost Bitter, Bland
12| 6 mildew  ✿ x ✿ ✿ o o x o x o o o o x x x     11.6   12.9        13.3       13
  |             ~     ~ ~ ~ ~ ~ ~ ~ ~ ~ ~ ~ ~
13|           └───┴─┴─┬─────────────────┐       lost Brisk
14| 7 rust    o x o o ✿ ✿ x o x o o x o ✿ o o     11.7   12.7        14.0       12
  |           ~ ~ ~ ~   ~ ~ ~ ~ ~ ~ ~ ~   ~ ~
15|             ┌─────┴───────────┬─────┘       lost Deep
16| 8 fair    o ✿ o o ✿ o o o o o ✿ o o o o o     11.9   13.4        14.0       11
  |           ~   ~ ~ ~ ~ ~ ~ ~ ~   ~ ~ ~ ~ ~
17|             ├─────────────────┘             lost Waxy, Forked
18| Returned  • • • • • • • • • • • • • • • •     12.0   14.0        14.0        9
  |           ~ ^ ~ ~ ~ ~ ~ ~ ~ ~ ~ ~ ~ ~ ~ ~
19| ──────────────────────────────────────────────────────────────────────────────
  | ~~~~~~~~~~~~~~~~~~~~~~~~~~~~~~~~~~~~~~~~~~~~~~~~~~~~~~~~~~~~~~~~~~~~~~~~~~~~~~
20| Ian, child of Hope and Hal: flavor 12, size 14, earliness 14
21| Hidden genes: Tender/Tender leaves, Shallow/Shallow roots, Lush/Lush crown
22| x died  ✿ spared  o eaten  • returned    The arrow keys choose a plant.
  | ~~~~~~~~~~~~~~~~~~~~~~~~~~~~~~~~~~~~~~~~~~~~~~~~~~~~~~~~~~~~~~~~~~~~~~~
23| enter every variant  n new packet  r retry  ? rules  q quit
  |       ~~~~~~~~~~~~~    ~~~~~~~~~~    ~~~~~    ~~~~~    ~~~~
== After Up
00| The family chart                                                     Packet 91
01|                                             Flavor   Size   Earliness  Variety
02| 1 fair    ✿ o ✿ ✿ o o o o o o o o o o o o      6.5    6.5         6.5       36
  |             ~     ~ ~ ~ ~ ~ ~ ~ ~ ~ ~ ~ ~
03|           └───┼─┼───────────────┐           lost Sweet, Prompt and 4 more
04| 2 fair    o o ✿ ✿ o o o o o o o ✿ o o o o      7.2    9.0         8.4       30
  |           ~ ~     ~ ~ ~ ~ ~ ~ ~   ~ ~ ~ ~
05|           ┌───┴─┼───────────────┘           lost Round, Mild, Airy and 3 more
06| 3 fair    ✿ o ✿ ✿ o o o o o o o o o o o o      7.3   11.2         9.9       24
  |             ~ ~   ~ ~ ~ ~ ~ ~ ~ ~ ~ ~ ~ ~
07|           └─────┼─┐                         lost Spiced, Tough and 3 more
08| 4 rust    ✿ o o ✿ ✿ o o o o o o o o o o o      7.4   12.2        11.9       19
  |           ~ ~ ~     ~ ~ ~ ~ ~ ~ ~ ~ ~ ~ ~
09|                 ├─┴───────┬───────┐         lost Wiry, Firm, Earthy, Slow
10| 5 drought o o o ✿ o o o o ✿ o o o ✿ o o o      9.8   12.9        13.4       15
  |           ~ ~ ~   ~ ~ ~ ~   ~ ~ ~   ~ ~ ~
11|           ┌───┬─┼─────────┴───────┘         lost Bitter, Bland
12| 6 mildew  ✿ x ✿ ✿ o o x o x o o o o x x x     11.6   12.9        13.3       13
  |             ~     ~ ~ ~ ~ ~ ~ ~ ~ ~ ~ ~ ~
13|           └───┴─┴─┬─────────────────┐       lost Brisk
14| 7 rust    o x o o ✿ ✿ x o x o o x o ✿ o o     11.7   12.7        14.0       12
  |           ~ ~ ~ ~   ~ ~ ~ ~ ~ ~ ~ ~   ~ ~
15|             ┌─────┴─────────────────┘       lost Deep
16| 8 fair    o ✿ o o ✿ o o o o o ✿ o o o o o     11.9   13.4        14.0       11
  |           ~ ^ ~ ~ ~ ~ ~ ~ ~ ~ ~ ~ ~ ~ ~ ~
17|           ┌─┼─┬─┬───┬─┬───┬─┬───┬─┬─┬─┬─┐   lost Waxy, Forked
18| Returned  • • • • • • • • • • • • • • • •     12.0   14.0        14.0        9
  |                   ~     ~     ~
19| ──────────────────────────────────────────────────────────────────────────────
  | ~~~~~~~~~~~~~~~~~~~~~~~~~~~~~~~~~~~~~~~~~~~~~~~~~~~~~~~~~~~~~~~~~~~~~~~~~~~~~~
20| Hal, child of Gavin and Gail: flavor 12, size 14, earliness 14
21| Hidden genes: Tender/Tender leaves, Shallow/Shallow roots, Lush/Lush crown
22| x died  ✿ spared  o eaten  • returned    The arrow keys choose a plant.
  | ~~~~~~~~~~~~~~~~~~~~~~~~~~~~~~~~~~~~~~~~~~~~~~~~~~~~~~~~~~~~~~~~~~~~~~~
23| enter every variant  n new packet  r retry  ? rules  q quit
  |       ~~~~~~~~~~~~~    ~~~~~~~~~~    ~~~~~    ~~~~~    ~~~~
== After another Enter
00| Every variant, season by season                                      Packet 91
01| ──────────────────────────────────────────────────────────────────────────────
  | ~~~~~~~~~~~~~~~~~~~~~~~~~~~~~~~~~~~~~~~~~~~~~~~~~~~~~~~~~~~~~~~~~~~~~~~~~~~~~~
02| Sugar      Bland            Mild +1          Sweet +2         Honey +3
  |                                 ~~~               ~~~              ~~~
03|            ▂▃▄▄▁···· lost   ▂▂······· lost   ▂········ lost   ▂▅▅▅▇████ 100%
04| Aroma      Muddy            Earthy +1        Nutty +2         Spiced +3
  |                                   ~~~             ~~~               ~~~
05|            ▂▁······· lost   ▂▂▃▃····· lost   ▂▄▅▆█████ 100%   ▂▂▁······ lost
06| Leaves     Tender +1        Smooth           Waxy ◆           Bitter ◆◆
  |                  ~~~                             ~~                 ~~~
07| rust       ▂▁▂▃▃▇▇██ 100%   ▂▂▁······ lost   ▂▃▆▄▅▂▂▁· lost   ▂▃▁▃▁···· lost
  | ~~~~
08| Girth      Thin             Oval +1          Round +2         Giant +3
  |                                 ~~~               ~~~              ~~~
09|            ▂▂······· lost   ▂▁▁······ lost   ▂▂······· lost   ▂▄▇██████ 100%
10| Flesh      Hollow           Airy +1          Firm +2          Dense +3
  |                                 ~~~              ~~~               ~~~
11|            ▂········ lost   ▂▂······· lost   ▂▃▃▂····· lost   ▂▅▆▇█████ 100%
12| Roots      Shallow +1       Matted           Forked ◆         Deep ◆◆
  |                   ~~~                              ~~             ~~~
13| drought    ▂▂▁▂▄▄▃▆█ 100%   ▂▂▂······ lost   ▂▃▅▄▃▃▃▃· lost   ▂▂▂▃▂▃▃·· lost
  | ~~~~~~~
14| Sprout     Sleepy           Slow +1          Prompt +2        Eager +3
  |                                 ~~~                ~~~             ~~~
15|            ▂········ lost   ▂▆▅▂····· lost   ▂········ lost   ▂▃▃▇█████ 100%
16| Growth     Idle             Steady +1        Brisk +2         Swift +3
  |                                   ~~~             ~~~              ~~~
17|            ▂········ lost   ▂▃······· lost   ▂▃▅▄▃▃··· lost   ▂▄▄▅▆▆███ 100%
18| Crown      Lush +1          Soft             Tough ◆          Wiry ◆◆
  |                ~~~                                ~~              ~~~
19| mildew     ▂▃▆▇█████ 100%   ▂········ lost   ▂▂▁······ lost   ▂▄▂▂····· lost
  | ~~~~~~
20| ──────────────────────────────────────────────────────────────────────────────
  | ~~~~~~~~~~~~~~~~~~~~~~~~~~~~~~~~~~~~~~~~~~~~~~~~~~~~~~~~~~~~~~~~~~~~~~~~~~~~~~
21| Each bar is one generation, and shows the variant's share of its gene.
  | ~~~~~~~~~~~~~~~~~~~~~~~~~~~~~~~~~~~~~~~~~~~~~~~~~~~~~~~~~~~~~~~~~~~~~~
22|
23| enter the letter  n new packet  r retry  ? rules  q quit
  |       ~~~~~~~~~~    ~~~~~~~~~~    ~~~~~    ~~~~~    ~~~~
