# loadchart

loadchart is for a game's loading team. You give it a list of assets in the order that they're read,
the speed of a drive and the size of a buffer. It draws an SVG chart of the bytes that are delivered
against the bytes that play needs, which shows where play would stall and which assets are
responsible. It also finds the **head start**, which is the shortest loading screen, in whole
milliseconds, that has every asset on time.

## Running it
The list is a CSV file, such as examples/harbor.csv. Each row gives an asset's name, its size, how
long it takes to unpack, and when play first needs it. These commands, run from the project's top,
build the program and compare three drives with a buffer of 192 MB:

    stet build -o tmp/loadchart
    tmp/loadchart examples/harbor.csv -d 80MB/s -d 150MB/s -d 500MB/s -b 192MB -o tmp/harbor.svg

That saves the chart as tmp/harbor.svg, which a browser can open. It prints a summary that begins
like this, and goes on to list every late asset on each drive:

    16 assets, 900 MB in all, through a buffer of 192 MB

    drive     head start  stalls  set by
    80 MB/s     5,230 ms       7  ocean simulation
    150 MB/s    1,824 ms       3  ocean simulation
    500 MB/s      716 ms       1  docks terrain

So the slowest drive needs a loading screen of 5,230 ms, because of the ocean simulation. Without
one, play stalls seven times. You can add `--top` for [a shorter summary](#a-shorter-summary), or
`--reorder` to look for [a better read order](#a-better-read-order).

## What's proved, and what's tested
The main figures are proved right for every run that finishes. Reading the list, printing the
summary, drawing the chart and saving the files are only tested, but for a few steps named here.

It's proved that:
- With the head start no asset is late, and with any shorter one an asset is. The asset that's said
  to set it is the one that would be latest without it.
- An asset is delivered only after all of it is read and then unpacked, in the order given. A read
  starts only when the asset fits beside those still in the buffer, and neither the drive nor the
  unpacker waits longer than it has to.
- The assets that are picked out as too large are exactly those larger than the buffer, in read
  order and with any repeats. A list that has one is never run.
- Play stalls just when it reaches an asset that's missing, and until that arrives. With the head
  start there are no stalls. A shorter loading screen and its stalls add up to the head start, once
  their sum is rounded up.
- Each late asset is found once, with its lateness rounded up, and no other asset is. The stall
  that's listed beside each is only tested.
- A table that `--top` cuts, or a panel's list that `--names` cuts, keeps as many late assets as
  were asked for, or all if there are fewer, and counts the rest correctly. Those that it keeps have
  the full table's figures and order. The asset that sets the head start is always among them, and
  the others are chosen from those figures by the rule in "A shorter summary".
- Every moment up to the last delivery is blamed on exactly one of the drive, unpacking and the
  buffer, by the rule in NOTES.md. Neither the drive nor the unpacker is blamed while it stands
  idle. Sharing the blame out among the chart's columns of pixels is only tested.
- In all, the buffer is blamed for just the time that it adds to the load. The figure for that is
  how much sooner the last asset is delivered with a buffer that holds every asset at once, rounded
  up, so it's above zero just when the buffer lengthens the load.
- At every moment, the bytes that play needs are counted correctly, and so are the assets and bytes
  that are missing. A column of pixels is picked for shading just when an asset is missing in it.
  Its shading covers the missing bytes, and is at least 4 pixels deep. Turning times and bytes into
  pixels is only tested.
- The order that `--reorder` chooses has every row exactly once, and each after all that it depends
  on. A new order is taken just when it shortens a head start and lengthens none, and running it
  gives the head starts that were reported. It's only tested that the new order goes by need, that
  the `after` column is read correctly, and that the rows are then written to the file.
- No order that keeps the dependencies has a shorter head start than the floor that `--reorder`
  reports, with any buffer. It's only tested that the floor is as high as its rule makes it.
- A time's digits and exponent give the nearest nanosecond, with a half going up, and it's too long
  just when that's over the limit. Picking the sign, the digits and the exponent out of the text is
  only tested.
- A name that's been read has no control character, line break or direction mark, and nothing that
  XML forbids.
- Finding the deliveries, the head start, the bottlenecks and the stalls can't overflow or panic,
  for any list, speed, buffer and loading screen that's accepted.

The rest is only tested, mostly on random lists at every scale:
- The whole command is compared with a slow model in exact arithmetic. That covers the summary, the
  tables that `--top` cuts, and the order and the figures of `--reorder`. The saved list is then
  run, and has to get the head starts that were reported. Its cells have to keep their text.
- Times are tried in every spelling, and units in every mix of cases. Each option is given twice, in
  both of its spellings, to see that it's refused unless it's `--drive`.
- The staircases, the shading, the strips, the late assets' bars and the lines from their labels are
  read back from the SVG, and compared with their true positions and shares. Each panel's floor and
  line about the buffer are compared with the model.
- With a browser's widths for the Latin, Greek and Russian alphabets, a name fits its room, and no
  text in a panel overlaps another or leaves it. The rest of the layout has only worked examples.
- A name keeps its harmless characters, the chart is well-formed XML whatever the names are, and
  every asset that's too large is printed.
- Each file is saved whole or not at all, and never over a list that reaches the command unchanged.
  The saved list never goes to the chart's file or standard output.
- Only worked examples show that `--top` leaves the chart, the saved list and the rest of the
  summary alone. Scripts reorder half a million assets, with long chains of dependencies.
- The rest of the arithmetic doesn't overflow with the numbers at their limits. That's also checked
  at run time, so the program would stop, and not misreport.

`stet prove --thorough` checks the proofs, and `stet test --thorough --scripts` runs the tests.

## Options and exit codes
| Option | Meaning |
|-|-|
| `-d`, `--drive SPEED` | A drive's speed. Repeat it for panels side by side, on the same axes. |
| `-b`, `--buffer SIZE` | The buffer's size. |
| `-l`, `--loading-screen MS` | Show the stalls that a loading screen this long leaves. The default is none. |
| `-n`, `--names N` | How many late assets each panel of the chart names. The default is 16. |
| `-o`, `--out FILE` | Save the SVG and print the summary. Without it, the SVG is printed. |
| `--reorder FILE` | Save the list, in order of need if that's better. See below. |
| `--top N` | The most late assets that the summary lists for each drive. See below. |

Only `--drive` may be repeated. Any other of these that's given twice is refused, even with the same
value.

It exits with 1 if assets are too large for the buffer. Then it names each, even with `--top`, and
makes no chart. It exits with 2 for a wrong option or list, and with 3 if the output can't be
written. A closed pipe ends it with 141.

An `--out` or a `--reorder` that would replace the list is refused. If the list comes on standard
input or through any pipe, under any name, that means every file that holds exactly the same text.
One that's named as an ordinary file may be saved over a separate copy of itself. A list that's
changed on its way in, as by `sort`, can't be recognized, so either option can replace the file that
it came from. Nothing stops the shell's `>> list.csv` from adding the chart or the summary to the
list.

## The list
The list is a CSV file in read order, or `-` for standard input. It needs the four columns below.
Others are ignored, but no two columns may have the same name.

    name,size,unpack_ms,needed_ms
    shaders,18MB,260,0
    docks textures,90MB,200.5,900

`size` is in bytes, or has a unit such as MB (1,000,000) or MiB (1,048,576). `unpack_ms` is how long
the asset takes to unpack, and `needed_ms` is when it's first needed, from the start of play.

Sizes, speeds and the buffer are all in bytes. A unit that begins with a capital letter and ends in
a small `b`, such as `Kb`, `Gb` or `Mib`, looks like bits and is refused. Otherwise case is ignored,
so `mb`, `gib` and `MB/S` mean bytes. `mb` can't be told from bits, so divide a figure in bits by 8.

A time, in either column or in `--loading-screen`, may have any number of decimal places and an
exponent, as in `16.666666666666668` or `1.5E+03`. It's rounded as it's written to the nearest
nanosecond (six places), with a half going up. From then on the rounded value is the time, for every
rule and in all that's printed. A time is refused if it's below zero, however slightly, or if it's
over 9223372036854.775807 ms once it's rounded.

The drive reads one asset at a time, once the buffer has room for all of it. One unpacker takes each
asset when it's fully read. When that finishes, the asset is delivered and its room is free.

## A shorter summary
`--top N` cuts each drive's table of late assets to N rows, where N is a whole number, at least 1.
It keeps the asset that sets the head start, then the longest stalls, and then those that are late
by the most. Stalls of equal length go by lateness. Figures are compared as they're printed, and a
tie goes to the row that's higher in the full table. The rows that are kept stay in their order, and
a last line counts any that were left out. For example, examples/market.csv holds this list:

    name,size,unpack_ms,needed_ms
    hud,10MB,0,0
    hero,40MB,0,0
    docks,30MB,0,600
    crowd,50MB,0,700
    market,10MB,0,1000
    storm,20MB,0,950
    music,10MB,0,9000

Six of its assets are late at 100 MB/s, and this command lists two of them:

    tmp/loadchart examples/market.csv -d 100MB/s -b 64MB -o tmp/market.svg --top 2

It prints:

    7 assets, 170 MB in all, through a buffer of 64 MB

    drive     head start  stalls  set by
    100 MB/s      650 ms       3  storm

    Late at 100 MB/s with no loading screen:
    needed at  late by   stall  asset
         0 ms   500 ms  500 ms  hero
       950 ms   650 ms   50 ms  storm
    and 4 more late assets

`--top` doesn't change the rest of the summary, the chart or the list that `--reorder` saves.

## A better read order
`--reorder FILE` saves the list in one order for all the drives, with the same header and rows and
the text of every cell. FILE can't be the list, standard output or the chart's file. Without
`--out`, only the chart is printed, so there's no summary to say which order was saved.

An optional column `after` names the assets that must be read before this one, separated by `;`. So
`x;y` always means two names, even if a row is named `x;y`. Empty entries and the spaces around a
name are ignored, and otherwise names match as they're written. A name means every earlier row that
has it, and the list is refused if there's none. Without `--reorder`, the column is ignored.

Check how the heading is spelled. A misspelled `after` is ignored like any other column, so
`--reorder` drops those dependencies without a word.

An asset's **deadline** is the earliest `needed_ms` of itself and all that depend on it, directly or
through others. The **order by need** goes by deadline, with ties as given. It's taken only if it
shortens the head start on at least one drive and lengthens it on none. Otherwise the order is saved
as given. Lateness always counts from an asset's own `needed_ms`.

For example, examples/arena.csv holds this list:

    name,size,unpack_ms,needed_ms,after
    boss music,100MB,50,5000,
    shaders,10MB,100,4000,
    skin,20MB,40,3000,shaders
    terrain,50MB,100,500,
    hero,30MB,60,0,skin

This command saves its rows in the order shaders, skin, hero, terrain and boss music:

    tmp/loadchart examples/arena.csv -d 100MB/s -d 500MB/s -b 128MB -o tmp/a.svg --reorder tmp/a.csv

The summary is still for the order as given, but it gains a table that compares the two orders. It
begins like this:

    5 assets, 210 MB in all, through a buffer of 128 MB

    drive     head start  stalls  set by
    100 MB/s    2,160 ms       1  hero
    500 MB/s      550 ms       1  hero

    drive     as given  by need   floor
    100 MB/s  2,160 ms   700 ms  640 ms
    500 MB/s    550 ms   220 ms  220 ms
    Saved the order by need.

The **floor** is a head start that no order that keeps the dependencies can beat. The assets that
are due by a deadline take at least all their reads plus their shortest unpacking, and at least
their shortest read plus all their unpacking. The floor is the most that this overruns any deadline,
rounded up, or else zero. It can't always be reached, since it leaves out waits for room in the
buffer, and most of each stage's waits for the other.

If the order by need is taken, the chart has two rows on the same axes, "As given" and "By need".
Each panel in the second also gives the floor.

## Reading the chart
- **"The buffer adds 23,992 ms to the load"** is how much sooner that panel's last asset would be
  delivered with an unlimited buffer, rounded up. The line is left out if that's exactly zero.
- **The colored staircase** is what's been delivered. Amber is time that an unlimited buffer would
  save. The rest is blue where the drive is the slower stage, and green where unpacking is. Each
  column of pixels has the color that has most of it.
- **The bottleneck strip** splits each column from top to bottom among the drive, unpacking and the
  buffer, by their shares of the loading time in it.
- **The black staircase** is what play needs if it never pauses. The dashed one is the same after
  the head start.
- **Red shading** is a shortfall: bytes that are needed and haven't arrived. There can be one while
  the total delivered is ahead, if the wrong assets were read first. A pale wash rises above it.
- **The play strip** shows the stalls of a game that freezes until a missing asset arrives. Loading
  goes on meanwhile, so not every late asset causes a stall of its own. A column is solid red if
  play is stalled for at least half of its time. With less, however little, it's pink, for "brief
  stalls".
- **The list** has a bar for each late asset, from its need to its delivery, with any stall in
  darker red. The asset that sets the head start is in bold.
