== The letter
00| A letter from the seed library                                       Packet 91
01| ──────────────────────────────────────────────────────────────────────────────
  | ~~~~~~~~~~~~~~~~~~~~~~~~~~~~~~~~~~~~~~~~~~~~~~~~~~~~~~~~~~~~~~~~~~~~~~~~~~~~~~
02|
03|   ╔══════════════╗   It takes two flowering beets to set seed, and your
04|   ║     LOST     ║   garden didn't have them. The strain ends here, and
05|   ╚══════════════╝   there's nothing to return.
06|
07|
08|                                 Borrowed   Season 2
  |                                 ~~~~~~~~   ~~~~~~~~
09|   Health
10|     Gene variants                     36         34
11|     Seeds with a drought shield       12         15
12|     Seeds with a rust shield          13         10
13|     Seeds with a mildew shield        13         11
14|
15|   The average plant
16|     Flavor                           6.5        6.3    -0.2
17|     Size                             6.5        6.6    +0.1
18|     Earliness                        6.5        8.8    +2.3
19|     In all                                             +2.1
20|
21|   A healthy strain is prized at +8, and an heirloom at +14.
  |   ~~~~~~~~~~~~~~~~~~~~~~~~~~~~~~~~~~~~~~~~~~~~~~~~~~~~~~~~~
22|
23| enter family chart  n new packet  r retry  ? rules  q quit
  |       ~~~~~~~~~~~~    ~~~~~~~~~~    ~~~~~    ~~~~~    ~~~~
== After Enter
00| The family chart                                                     Packet 91
01|                                             Flavor   Size   Earliness  Variety
02| 1 fair    ✿ ✿ o o ✿ ✿ o o o o o o o o o o      6.5    6.5         6.5       36
  |             ~ ~ ~ ~   ~ ~ ~ ~ ~ ~ ~ ~ ~ ~
03|           ├─────────┘                       lost Airy, Idle
04| 2 fair    o o o o o o o o o o o o o o o o      6.3    6.6         8.8       34
  |           ^ ~ ~ ~ ~ ~ ~ ~ ~ ~ ~ ~ ~ ~ ~ ~
05|           The strain ended here, and 34 variants went with it.
06|
07|
08|
09|
10|
11|
12|
13|
14|
15|
16|
17|
18|
19| ──────────────────────────────────────────────────────────────────────────────
  | ~~~~~~~~~~~~~~~~~~~~~~~~~~~~~~~~~~~~~~~~~~~~~~~~~~~~~~~~~~~~~~~~~~~~~~~~~~~~~~
20| Bea, child of Amos and Ada: flavor 7, size 7, earliness 12
21| Hidden genes: Tender/Tender leaves, Shallow/Deep roots, Soft/Lush crown
22| x died  ✿ spared  o eaten    The arrow keys choose a plant.
  | ~~~~~~~~~~~~~~~~~~~~~~~~~~~~~~~~~~~~~~~~~~~~~~~~~~~~~~~~~~~
23| enter every variant  n new packet  r retry  ? rules  q quit
  |       ~~~~~~~~~~~~~    ~~~~~~~~~~    ~~~~~    ~~~~~    ~~~~
== After Right
00| The family chart                                                     Packet 91
01|                                             Flavor   Size   Earliness  Variety
02| 1 fair    ✿ ✿ o o ✿ ✿ o o o o o o o o o o      6.5    6.5         6.5       36
  |             ~ ~ ~ ~   ~ ~ ~ ~ ~ ~ ~ ~ ~ ~
03|           └─┬───────┘                       lost Airy, Idle
04| 2 fair    o o o o o o o o o o o o o o o o      6.3    6.6         8.8       34
  |           ~ ^ ~ ~ ~ ~ ~ ~ ~ ~ ~ ~ ~ ~ ~ ~
05|           The strain ended here, and 34 variants went with it.
06|
07|
08|
09|
10|
11|
12|
13|
14|
15|
16|
17|
18|
19| ──────────────────────────────────────────────────────────────────────────────
  | ~~~~~~~~~~~~~~~~~~~~~~~~~~~~~~~~~~~~~~~~~~~~~~~~~~~~~~~~~~~~~~~~~~~~~~~~~~~~~~
20| Basil, child of Ada and Amos: flavor 4, size 8, earliness 11
21| Hidden genes: Waxy/Tender leaves, Forked/Shallow roots, Lush/Wiry crown
22| x died  ✿ spared  o eaten    The arrow keys choose a plant.
  | ~~~~~~~~~~~~~~~~~~~~~~~~~~~~~~~~~~~~~~~~~~~~~~~~~~~~~~~~~~~
23| enter every variant  n new packet  r retry  ? rules  q quit
  |       ~~~~~~~~~~~~~    ~~~~~~~~~~    ~~~~~    ~~~~~    ~~~~
== After Up
00| The family chart                                                     Packet 91
01|                                             Flavor   Size   Earliness  Variety
02| 1 fair    ✿ ✿ o o ✿ ✿ o o o o o o o o o o      6.5    6.5         6.5       36
  |           ~ ^ ~ ~ ~ ~ ~ ~ ~ ~ ~ ~ ~ ~ ~ ~
03|             └───┬─────┬───┬─────┬─┬─────┐   lost Airy, Idle
04| 2 fair    o o o o o o o o o o o o o o o o      6.3    6.6         8.8       34
  |           ~ ~ ~   ~ ~   ~   ~ ~     ~ ~
05|           The strain ended here, and 34 variants went with it.
06|
07|
08|
09|
10|
11|
12|
13|
14|
15|
16|
17|
18|
19| ──────────────────────────────────────────────────────────────────────────────
  | ~~~~~~~~~~~~~~~~~~~~~~~~~~~~~~~~~~~~~~~~~~~~~~~~~~~~~~~~~~~~~~~~~~~~~~~~~~~~~~
20| Abe, from the library's packet: flavor 5, size 5, earliness 9
21| Hidden genes: Bitter/Smooth leaves, Forked/Matted roots, Soft/Wiry crown
22| x died  ✿ spared  o eaten    The arrow keys choose a plant.
  | ~~~~~~~~~~~~~~~~~~~~~~~~~~~~~~~~~~~~~~~~~~~~~~~~~~~~~~~~~~~
23| enter every variant  n new packet  r retry  ? rules  q quit
  |       ~~~~~~~~~~~~~    ~~~~~~~~~~    ~~~~~    ~~~~~    ~~~~
== After another Enter
00| Every variant, season by season                                      Packet 91
01| ──────────────────────────────────────────────────────────────────────────────
  | ~~~~~~~~~~~~~~~~~~~~~~~~~~~~~~~~~~~~~~~~~~~~~~~~~~~~~~~~~~~~~~~~~~~~~~~~~~~~~~
02| Sugar      Bland            Mild +1          Sweet +2         Honey +3
  |                                 ~~~               ~~~              ~~~
03|            ▂▄ 47%           ▂▂ 16%           ▂▂ 22%           ▂▂ 16%
04| Aroma      Muddy            Earthy +1        Nutty +2         Spiced +3
  |                                   ~~~             ~~~               ~~~
05|            ▂▂ 19%           ▂▂ 19%           ▂▄ 47%           ▂▂ 16%
06| Leaves     Tender +1        Smooth           Waxy ◆           Bitter ◆◆
  |                  ~~~                             ~~                 ~~~
07| rust       ▂▄ 50%           ▂▁ 9%            ▂▁ 13%           ▂▃ 28%
  | ~~~~
08| Girth      Thin             Oval +1          Round +2         Giant +3
  |                                 ~~~               ~~~              ~~~
09|            ▂▃ 28%           ▂▂ 19%           ▂▂ 25%           ▂▃ 28%
10| Flesh      Hollow           Airy +1          Firm +2          Dense +3
  |                                 ~~~              ~~~               ~~~
11|            ▂▃ 31%           ▂· lost          ▂▄ 44%           ▂▂ 25%
12| Roots      Shallow +1       Matted           Forked ◆         Deep ◆◆
  |                   ~~~                              ~~             ~~~
13| drought    ▂▁ 13%           ▂▁ 3%            ▂▃ 34%           ▂▄ 50%
  | ~~~~~~~
14| Sprout     Sleepy           Slow +1          Prompt +2        Eager +3
  |                                 ~~~                ~~~             ~~~
15|            ▂▁ 13%           ▂▄ 47%           ▂▁ 9%            ▂▃ 31%
16| Growth     Idle             Steady +1        Brisk +2         Swift +3
  |                                   ~~~             ~~~              ~~~
17|            ▂· lost          ▂▂ 16%           ▂▂ 25%           ▂▅ 59%
18| Crown      Lush +1          Soft             Tough ◆          Wiry ◆◆
  |                ~~~                                ~~              ~~~
19| mildew     ▂▃ 34%           ▂▂ 25%           ▂▁ 6%            ▂▃ 34%
  | ~~~~~~
20| ──────────────────────────────────────────────────────────────────────────────
  | ~~~~~~~~~~~~~~~~~~~~~~~~~~~~~~~~~~~~~~~~~~~~~~~~~~~~~~~~~~~~~~~~~~~~~~~~~~~~~~
21| Each bar is one generation, and shows the variant's share of its gene.
  | ~~~~~~~~~~~~~~~~~~~~~~~~~~~~~~~~~~~~~~~~~~~~~~~~~~~~~~~~~~~~~~~~~~~~~~
22| The strain ended in season 2, and none of these variants went on.
23| enter the letter  n new packet  r retry  ? rules  q quit
  |       ~~~~~~~~~~    ~~~~~~~~~~    ~~~~~    ~~~~~    ~~~~
