# Tonight's Aurora Stops
This command helps a tour operator decide whether tonight's northern lights tour will run. You give it a plan, with your stops and times, and a forecast of cloud, darkness, moonlight and aurora. It scores the sky from 0 to 100 for every cell of the forecast's grid and every hour. Then it says where and when the bus should stop, or advises canceling.

## Running it
Build it, and run it on the example's plan and forecast, from this folder.

    stet build -o tmp/aurora
    tmp/aurora example/plan.json example/forecast.txt

It prints a map for each hour, a table of the stops, and then the advice. [example/advice.txt](example/advice.txt) has all of it.

### The advice
The advice comes last, and is either GO or CANCEL. Each choice is a *visit*, which goes from the depot to one stop and back. The second choice is the best visit to another stop.

    GO
    First choice:  Hvalfjörður, score 83
      Depart at 22:10, watch from 23:00 to 00:30, and be back at 01:20.
    Second choice: Þingvellir, score 72
      Depart at 22:30, watch from 23:15 to 00:45, and be back at 01:30.

### The maps
Each map shows one hour's scores, with the forecast's first row at the top. These are two of the example's six.

    ┌ 22:00 ─────────────────────────┐ ┌ 23:00 ─────────────────────────┐
    │▒▒▓▓▓▓▓▓▓▓▓▓▓▓▓▓▓▓▓▓▓▓▒▒x ▒▒▒▒▒▒│ │░░▒▒▒▒▓▓████████████████x ▓▓▓▓▓▓│
    │▒▒▓▓▓▓▓▓▓▓▓▓▓▓▓▓▓▓1 ▒▒▒▒▒▒░░▒▒▒▒│ │··░░▒▒▓▓██████████1 ██▓▓▓▓▓▓▓▓▒▒│
    │░░▒▒▓▓▓▓▒▒▓▓▒▒▓▓▓▓▒▒▒▒▒▒░░░░░░░░│ │··░░▒▒▒▒▓▓▓▓▓▓▓▓████▓▓▓▓▓▓▒▒▒▒▒▒│
    │··░░▒▒▒▒▒▒░░░░▒▒▒▒▒▒▒▒2 ░░░░░░░░│ │····░░▒▒▓▓▒▒▒▒▓▓▓▓▓▓▓▓2 ▓▓▒▒▒▒░░│
    │  ····░░░░o ··░░▒▒▒▒▒▒░░░░░░░░o │ │  ··░░░░▒▒o ░░▒▒▓▓▓▓▓▓▓▓▒▒▒▒░░o │
    │  o ··░░░░····░░▒▒▒▒▒▒░░░░░░░░░░│ │  o ····░░░░░░▒▒▓▓▓▓▓▓▓▓▒▒▒▒░░░░│
    │    ········░░░░░░▒▒░░░░░░░░░░▒▒│ │        ··░░▒▒▓▓▓▓▓▓▓▓▒▒▒▒▒▒▒▒░░│
    │      ····o ··░░░░░░░░░░░░░░▒▒▒▒│ │          o ▒▒▓▓▓▓▓▓▒▒▒▒▒▒▒▒▒▒▒▒│
    └────────────────────────────────┘ └────────────────────────────────┘

Each tile is two characters wide. The more solid it is, the better the sky is there, and a blank one scores 0. A tile that has a stop shows a mark instead. Two lines under the maps give the key.

    Score  ·· 1-19  ░░ 20-39  ▒▒ 40-59  ▓▓ 60-79  ██ 80-100
    Stops  1 first choice  2 second choice  o other  x road closed

If the grid is too large to fit, across or down, each tile is the average of a square block of cells. The advice always uses the stop's own cell.

### The table
The table gives the reasons for the advice. It has each stop's score in each hour that the forecast or the tour covers.

    Stop         20:00  21:00  22:00  23:00  00:00  01:00  Best visit
    Grótta        (0)    (7)   (22)   (40)   (17)    (0)   not dark for long enough
    Garðskagi      0      0      0 *    0      0      0    0 from 20:55, too low
    Kleifarvatn    0      0      8     23     12      0    19 from 23:00, too low
    Hvalfjörður   16     29     62     85     81     64    83 from 23:00
    Þingvellir    19     21     36     70     74     58    72 from 23:15
    Kaldidalur    35     34     52     81     81     65    road closed
    Háifoss       25     40     35     30     51     50    too far to be back on time
    ( ) not known to be dark enough   * a cautious value stands in for a missing forecast

- A score in brackets can't be used, because the sun or the town glow isn't known to be within your limits. The moon only lowers a score.
- A `*` means that a forecast for that stop and hour is missing, so the worst was assumed. Nothing else in the output shows that.
- The last column has the score of the stop's best visit and the time that the watching begins, or else why there's no visit. `too low` means that the score is under your `min_score`.

### Options and exit codes
`--width 120` fits the maps to a terminal that's wider than the usual 80 columns. `--scores` prints every cell's score, in place of all the above. A `-` in place of the forecast's name reads it from standard input.

The exit code is 0 for GO and for CANCEL, 2 for bad input, 3 if the output couldn't be written, and 141 if it went to a pipe that was closed.

## The plan
The plan is a JSON file like [example/plan.json](example/plan.json), in which every field but `extra_minutes`, `grid` and `two_stops` is needed.

| Field | What it holds |
|-|-|
| `weights` | It has `twilight`, `moon`, `low`, `middle`, `high`, `glow` and `aurora`. Each goes from 0, which ignores that hindrance, to 100, which leaves nothing to see when it's at its worst. |
| `limits` | `min_score` is the least that's worth going out for, from 1 to 100. `max_sun`, from -90 to 0 degrees, and `max_glow`, from 0 to 100, say what's dark enough. |
| `tour` | The bus may leave at `depart` or later, watches for `stay_minutes`, and has to be back by `return_by`. For `extra_minutes`, see [Staying on](#staying-on). |
| `stops` | Each has a `name`, a `column` and a `row` counted from 1 at the top left, `drive_minutes` one way, and a `road`, which is `open` or `closed`. |
| `grid` | It has the `columns` and `rows` of the forecast that the stops were placed on, both from 1. |
| `two_stops` | It lets the bus move on to a second stop. See [Two stops](#two-stops). |

A night runs from noon to noon, so 01:30 is after 20:00.

A stop is only a column and a row, so a finer forecast would give it another place's weather. With `"grid": { "columns": 16, "rows": 8 }`, a forecast of any other size is refused, except by `--scores`. A grid that moves but keeps its size goes unnoticed.

## The forecast
The forecast is a text file like [example/forecast.txt](example/forecast.txt). This smaller one, [example/small_forecast.txt](example/small_forecast.txt), has two hours and 3 by 2 cells.

    glow        # A grid before the first hour serves each hour that lacks its own.
    0 20 90
    0  0 35

    hour 23:00 sun -42.1 moon 6 lit 55
    low
    10  0 0
    40 15 ?
    aurora
    80 80 80
    70 70 70

    hour 00:00 sun -46 moon -0.5
    low
    0 0 0
    5 5 5

    end

The example's stops don't fit on so small a grid, but `--scores` doesn't use them.

    tmp/aurora example/plan.json example/small_forecast.txt --scores

The scores are poor, because the forecast leaves some grids out.

    hour 23:00
      9   8   3
      6   7   0
    hour 00:00
      0   0   0
      0   0   0

These are the format's rules.
- The grids are `low`, `middle` and `high` cloud, town `glow` and `aurora` strength. They're all the same size, and hold whole numbers from 0 to 100.
- Hours go in order. Each one's figures apply for the 60 minutes from its start, so toward dawn, give the sun's highest point in that hour.
- Heights are in degrees, with up to two decimals. `lit` is the percentage of the moon that's lit, and 100 if it's left out.
- A `?`, or a grid that's left out and has no all-night one, is a missing forecast. It counts as the worst that it could be.
- The last line is `end`, so that a file that was cut short is refused.
- A file that changes while it's read is refused too, whether it's named or on standard input. Standard input is read from where your script left off.
- Some changes can't be seen, and can give advice from parts of two forecasts. So download to another name, and then rename it. A change is missed in these cases:
  - The file comes through a socket or a pipe, as in `cat example/forecast.txt | tmp/aurora example/plan.json -`.
  - The write had already begun, or it leaves the file's size and time as they were.
  - Standard input is partly read or open for writing, and the system has no `/dev/stdin` or denies access to it.

## The score
A cell starts with 100 points. Each hindrance in turn takes away *weight × amount / 100* percent of what's left. That percentage, and then the points, are rounded to the nearest whole number, with halves going up.

| Hindrance | Amount |
|-|-|
| twilight | From 0 with the sun at -18° to 100 at -6°, rounded up |
| moon | From 0 with the moon at the horizon to `lit` at 30°, rounded up |
| low, middle, high, glow | The grid's number |
| aurora | 100 less the grid's number |

A visit's score is its average over the minutes of the stay, rounded down. Each stop is tried at every minute.

## Two stops
When cloud drifts, the bus can follow the clear sky. A *trip* watches at two stops, and the road between them is a *link*. [example/two_stops.json](example/two_stops.json) is the example's plan with this added. All of its fields are needed.

    "two_stops": { "min_stay_minutes": 30, "min_gain": 5, "links": [
      { "between": ["Hvalfjörður", "Þingvellir"], "drive_minutes": 25, "road": "open" } ] }

| Field | What it holds |
|-|-|
| `min_stay_minutes` | It's the least time at each stop, from 1 to half of `stay_minutes`. |
| `min_gain` | It's how far a trip's score has to be above the first choice's, from 1 to 100. |
| `links` | Each has the two stops that it's `between`, `drive_minutes`, which may be 0, and a `road`. It serves both ways, so list a pair only once. |

A trip drives to one end of a link, watches, drives the link, watches, and drives home. It never waits, and its two stays add up to `stay_minutes`. All three roads have to be open and both stays dark, but the drive between needs no forecast. Both directions, every start and every split are considered, and the score is the average over the minutes watched, rounded down.

After the table, each link has a line with its best trip, or why it has none. The best of all is offered after the second choice, and marked A and B on the maps, if it reaches `min_score` and gains `min_gain` on any first choice. An offer is GO even if no single stop will do.

On the first example's night, no trip beats staying at Hvalfjörður, so the advice ends with "none, as no move is worth making". Here is a night on which a gap in the cloud drifts from one stop to the other.

    tmp/aurora example/two_stops.json example/drifting_cloud.txt

The link's line and the advice are then these.

    Hvalfjörður, then Þingvellir: 81 from 22:00

    GO
    First choice:  Þingvellir, score 57
      Depart at 21:45, watch from 22:30 to 00:00, and be back at 00:45.
    Second choice: Hvalfjörður, score 57
      Depart at 21:10, watch from 22:00 to 23:30, and be back at 00:20.
    Two stops:     Hvalfjörður, then Þingvellir, score 81
      Depart at 21:10, and watch from 22:00 to 22:35.
      Drive on, watch from 23:00 to 23:55, and be back at 00:40.

## Staying on
If the guests may beg for more, add `extra_minutes` to the plan's `tour`. It's the most that you'd add to a stay, from 1 to 180. [example/staying_on.json](example/staying_on.json) is the example's plan with `"extra_minutes": 45`.

    tmp/aurora example/staying_on.json example/forecast.txt

Each choice, and any two-stop offer, then gets one more line. Here the bus is due back at 01:30, which leaves only ten minutes at Hvalfjörður, and none at Þingvellir.

    First choice:  Hvalfjörður, score 83
      Depart at 22:10, watch from 23:00 to 00:30, and be back at 01:20.
      If it's lively, stay on until 00:40, and be back at 01:30.
    Second choice: Þingvellir, score 72
      Depart at 22:30, watch from 23:15 to 00:45, and be back at 01:30.
      Don't stay on.

Staying on begins when the planned watching ends, at the same stop, which for a two-stop trip is the second. It lasts while each minute's own hour reaches `min_score` there, with no averaging. An hour that's left out or isn't dark enough ends it too, and it always ends in time to be back by `return_by`. If not one minute can be added, the line is `Don't stay on.` Neither line says what ended it.

## Speed
A night of 16 hours in 1,000 by 700 cells (a 126 MB forecast), with 300 stops, takes this on four cores of a recent Xeon. [bench/midwinter.py](bench/midwinter.py) makes that night and times it.

| | Time | Memory |
|-|-|-|
| The maps and the advice | 24 ms | 7 MB |
| `--scores` into a file | 42 ms | 18 MB |

With a 16-hour tour and a 180-minute stay, 1,000 links add about 0.15 s to the advice.

Reading and scoring both use SIMD, and take about twice as long without AVX-512. Each grid is scored as it's read, and a large file's hours are shared among the cores. A pipe is read on one core, so naming the file is about four times as quick. It's also quickest, and smallest, if each hour's grids come in the order low, middle, high, glow, aurora.

## What's proved, and what's tested
The compiler proves some things for every input, and the rest is only tried on examples and random inputs. In short, this is proved:

- Every cell's score is exactly the one that a plain version gives for the forecast's readings.
- The bus is only sent along open roads, only watches where it's dark enough, and is back on time.
- The first choice is the best visit that your plan allows, and any two-stop offer is the best trip. The advice is CANCEL only if none of either reaches `min_score`.
- More cloud, or a missing forecast, never improves a score or turns CANCEL into GO.

Reading your plan and the sun's and the moon's figures is only tested. So are refusing bad input, drawing the maps and the table, and that the plain version is the formula above. Nothing can check that the forecast is right, or that it's tonight's.

### What's proved, in full
These are proved for any plan, once it's been read, and any forecast that's accepted, as long as its file doesn't change while it's read. They say that an answer is right, and not that there always is one. That the program doesn't hang or crash is only tested.

Visits and trips are ranked by their averages before rounding. So two that print the same score may not tie, and the one with the longer drive can win. `min_gain` goes by the printed scores.

**Reading and scoring** (`source.read`, `Forecast` and `print_scores`)
- Each hour has just the readings that the text gives it: its own grid, or else the all-night one, or else missing ones. No hour is lost or added. That holds for a file or a pipe, for any order of grids, and however the reading is shared among the cores.
- The SIMD code reads each row's numbers just as they're written.
- Every hour has all of its cells, and the SIMD code gives each exactly the plain version's score, with your weights. Those are the scores that `--scores` is given to print.
- A stop gets the readings of the cell at its own column and row, and is only said to be outside the grid if it is.

**The advice** (`advise`, `report.decision`, `placement.check_grid` and `run`)
- With `grid`, no advice is given from a forecast of another size. One that matches passes that check, and `grid` never changes the choices or the offer. That the rest of the output stays the same is only tested.
- Only an *allowed* visit is recommended. Its road is open, the bus leaves no earlier than `depart` and is back by `return_by`, and the stay is *dark*: each hour that it touches has a forecast for the sun and for the stop's own glow, and both are within your limits.
- The first choice reaches `min_score`, and no allowed visit scores more. The same goes for the second choice among the other stops.
- Of equally good visits, the one with the shortest drive is chosen, then the stop that's listed first, and then the earliest time.
- The advice is to cancel only if no allowed visit or two-stop trip reaches `min_score`.
- The output ends with that advice: CANCEL, or GO with each choice's name, score and four times, and any offer's names, score and six times. Those are on a 24-hour clock, allow for each drive, and are within the tour's times.

**Two stops** (`advise` and `trips.best_trip`)
- Only an *allowed* trip is offered. It follows a listed link, and that road and both stops' roads are open. Both stays are dark, are at least `min_stay_minutes`, and add up to `stay_minutes`. The bus leaves no earlier than `depart`, and is back by `return_by`.
- No allowed trip beats it, along any link, in either direction, with any start or split. Ties go to the least driving in all, the link that's listed first, the earliest departure, the direction as listed, and then the earliest move.
- The best trip is offered if its score reaches `min_score` and is at least `min_gain` above any first choice's, and never otherwise.
- Each link gets its own best trip, or else the right reason for having none. Printing those lines is only tested.
- Links never change the first or the second choice.

**Staying on** (`staying_on.until`, `report.decision` and src/advice.stet)
- In every added minute, the stop's own cell reaches `min_score` and is dark. The bus is still back by `return_by`.
- It lasts for as long as that allows, without a break, up to `extra_minutes`.
- With `extra_minutes`, each choice and any offer is followed by a line that says when staying on ends and when the bus is then back, or else not to stay on. For a two-stop trip, that's at the second stop. Without `extra_minutes`, there's no such line.
- `extra_minutes` never changes the choices or the offer, or their scores and planned times. That the rest of the output stays the same is only tested.

**A worse sky** (src/score.stet and src/proofs/worse_sky.stet)
- More cloud never improves a cell's score, a visit's, a two-stop trip's, or that of the first or the second choice, and never turns CANCEL into GO.
- The same goes for a missing reading, height, `lit` or whole hour, compared with any real one. But an all-night grid is a forecast and not a gap, so leaving out an hour's own grid can raise a score and turn CANCEL into GO, if the all-night one is better.
- A worse sky can still change the rest of the advice. It can bring a two-stop offer, if the first choice loses more than the trip does. It can also move a visit earlier, and so leave time to stay on.

### What's only tested
The proofs stop at these.

- **Which forecasts are refused,** and with what message. No claim says that a valid one is accepted, or that one with no `end` line, or with an hour or a grid twice, isn't. Both are compared with a plain reader, on generated and damaged forecasts. That the SIMD reader takes ordinary rows itself, and doesn't leave them to the slow one, is tested too. So is refusing a file that changes while it's read, by name or on standard input.
- **Reading the plan, and the figures on an `hour` line.** The claims take whatever those readers return. They tell stops apart by their position in the list, so refusing one that's listed twice is only tested. So is finding a link's stops by name, and refusing a bad `grid`, `two_stops` or `extra_minutes`, and the range that an error gives. A time that's written as the advice prints it is proved to read back.
- **That the plain version is the formula above,** including the amounts of twilight and moon. Separate versions in Stet and Python are compared with it, the second on 4.2 million scores, the advice for 1,000 stops and the trips along 1,000 links from the built program.
- **How a name is cleaned for printing.** The claims on the advice use the same function as the code. That it gives the name as it is in the table, and on one line, is tested.
- **The rest of what's printed:** the digits and lines of `--scores`, the table of stops with its `*` marks, the links' lines, and the maps with their marks. A map's tiles are proved to be made from the plain version's scores, but averaging and drawing them is only tested.

Indexes and sums that aren't proved safe are checked as the program runs. So is that each layer has one reading for every cell, and that a large file's parts have the same size and their hours in order.

## The code
`stet test --scripts` runs the tests, and `stet prove` checks the proofs.

| In src/ | What it does |
|-|-|
| main.stet | It's the command, and calls the rest. |
| plan.stet | It has the plan's types. plan_file.stet reads them, placement.stet checks them against the forecast, and bad_plan.stet words each refusal. |
| source.stet | It reads the forecast. Its heading says how the modules that do so fit together. |
| score.stet | It's the plain version of a score, and grids.stet has the SIMD one. |
| advice.stet | It chooses among what visits.stet and trips.stet find. staying_on.stet finds how long the bus could stay on. |
| report.stet | It puts the advice in words. maps.stet, reasons.stet and listing.stet print the maps, the table with the links' lines, and `--scores`. |
| proofs/ | These files serve only proofs, and cost nothing when the program runs. |
| end_to_end/ | These tests run the whole command on a simulated machine, with a file for each subject. |

The other tests are beside their modules, and texts.tests, samples.tests and generated.tests make the tests' inputs. The scripts in test/ run the built program.

The spec functions, model.tests, plain_file.tests and the Python versions may look like copies of the code that they check. Keep them apart from it, so that one slip can't change both.
