┌ 20:00 ─────────────────────────┐ ┌ 21:00 ─────────────────────────┐
│······░░░░░░······░░░░░░x ░░░░▒▒│ │░░░░▒▒▒▒▒▒▒▒▒▒▒▒▒▒░░░░░░x ░░▒▒▒▒│
│  ················1 ░░░░░░░░░░░░│ │░░░░░░▒▒▒▒░░▒▒▒▒░░1 ░░░░░░░░▒▒▒▒│
│    ··················░░░░░░░░░░│ │····░░░░░░░░░░░░░░░░░░░░░░░░░░▒▒│
│      ················2 ░░░░░░░░│ │······░░░░······░░░░░░2 ░░░░░░▒▒│
│          o     ··············o │ │  ········o ······░░░░░░░░░░░░o │
│  o               ··············│ │  o ··············░░░░··░░░░░░░░│
│                    ············│ │              ············░░░░░░│
│          o                 ····│ │          o     ············░░░░│
└────────────────────────────────┘ └────────────────────────────────┘
┌ 22:00 ─────────────────────────┐ ┌ 23:00 ─────────────────────────┐
│▒▒▓▓▓▓▓▓▓▓▓▓▓▓▓▓▓▓▓▓▓▓▒▒x ▒▒▒▒▒▒│ │░░▒▒▒▒▓▓████████████████x ▓▓▓▓▓▓│
│▒▒▓▓▓▓▓▓▓▓▓▓▓▓▓▓▓▓1 ▒▒▒▒▒▒░░▒▒▒▒│ │··░░▒▒▓▓██████████1 ██▓▓▓▓▓▓▓▓▒▒│
│░░▒▒▓▓▓▓▒▒▓▓▒▒▓▓▓▓▒▒▒▒▒▒░░░░░░░░│ │··░░▒▒▒▒▓▓▓▓▓▓▓▓████▓▓▓▓▓▓▒▒▒▒▒▒│
│··░░▒▒▒▒▒▒░░░░▒▒▒▒▒▒▒▒2 ░░░░░░░░│ │····░░▒▒▓▓▒▒▒▒▓▓▓▓▓▓▓▓2 ▓▓▒▒▒▒░░│
│  ····░░░░o ··░░▒▒▒▒▒▒░░░░░░░░o │ │  ··░░░░▒▒o ░░▒▒▓▓▓▓▓▓▓▓▒▒▒▒░░o │
│  o ··░░░░····░░▒▒▒▒▒▒░░░░░░░░░░│ │  o ····░░░░░░▒▒▓▓▓▓▓▓▓▓▒▒▒▒░░░░│
│    ········░░░░░░▒▒░░░░░░░░░░▒▒│ │        ··░░▒▒▓▓▓▓▓▓▓▓▒▒▒▒▒▒▒▒░░│
│      ····o ··░░░░░░░░░░░░░░▒▒▒▒│ │          o ▒▒▓▓▓▓▓▓▒▒▒▒▒▒▒▒▒▒▒▒│
└────────────────────────────────┘ └────────────────────────────────┘
┌ 00:00 ─────────────────────────┐ ┌ 01:00 ─────────────────────────┐
│    ··░░▒▒▓▓████████████x ██▓▓▓▓│ │        ····░░▒▒▒▒▓▓▓▓▓▓x ▓▓▓▓▓▓│
│    ··░░░░▒▒▓▓████1 ████▓▓▓▓▓▓▓▓│ │          ··░░░░▒▒1 ▓▓▓▓▓▓▓▓▓▓▓▓│
│      ··░░▒▒▓▓▓▓▓▓▓▓▓▓▓▓▓▓▓▓▓▓▓▓│ │          ····░░▒▒▒▒▓▓▓▓▓▓▒▒▒▒▒▒│
│      ··░░░░░░▒▒▓▓▓▓▓▓2 ▓▓▓▓▓▓▒▒│ │            ····░░▒▒▒▒2 ▒▒▒▒▒▒▒▒│
│      ····o ··░░▓▓▓▓▓▓▓▓▓▓▓▓▒▒o │ │          o ····░░▒▒▒▒▒▒▒▒▒▒▒▒o │
│  o     ······░░▓▓▓▓▓▓▓▓▓▓▓▓▒▒▒▒│ │  o           ··░░░░▒▒▒▒▒▒▒▒▒▒▒▒│
│        ····░░▒▒▓▓▓▓▓▓▓▓▓▓▓▓▒▒▒▒│ │              ····░░░░▒▒▒▒▒▒▒▒▒▒│
│          o ░░▒▒▒▒▓▓▒▒▒▒▒▒▒▒▒▒▒▒│ │          o   ····░░░░░░▒▒▒▒▒▒▒▒│
└────────────────────────────────┘ └────────────────────────────────┘
Score  ·· 1-19  ░░ 20-39  ▒▒ 40-59  ▓▓ 60-79  ██ 80-100
Stops  1 first choice  2 second choice  o other  x road closed

Stop         20:00  21:00  22:00  23:00  00:00  01:00  Best visit
Grótta        (0)    (7)   (22)   (40)   (17)    (0)   not dark for long enough
Garðskagi      0      0      0 *    0      0      0    0 from 20:55, too low
Kleifarvatn    0      0      8     23     12      0    19 from 23:00, too low
Hvalfjörður   16     29     62     85     81     64    83 from 23:00
Þingvellir    19     21     36     70     74     58    72 from 23:15
Kaldidalur    35     34     52     81     81     65    road closed
Háifoss       25     40     35     30     51     50    too far to be back on time
( ) not known to be dark enough   * a cautious value stands in for a missing forecast

GO
First choice:  Hvalfjörður, score 83
  Depart at 22:10, watch from 23:00 to 00:30, and be back at 01:20.
Second choice: Þingvellir, score 72
  Depart at 22:30, watch from 23:15 to 00:45, and be back at 01:30.
