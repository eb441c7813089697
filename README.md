# loadchart

Charts the bytes that a drive delivers against the bytes that a game needs. The SVG shows where play
would stall, which assets are responsible, and the **head start**: the shortest loading screen, in
whole milliseconds, that has every asset on time.

    stet build -o tmp/loadchart
    tmp/loadchart examples/harbor.csv -d 80MB/s -d 150MB/s -d 500MB/s -b 192MB -o tmp/harbor.svg

That saves the chart and prints this, followed by every late asset on each drive:

    16 assets, 900 MB in all, through a buffer of 192 MB

    drive     head start  stalls  set by
    80 MB/s     5,230 ms       7  ocean simulation
    150 MB/s    1,824 ms       3  ocean simulation
    500 MB/s      716 ms       1  docks terrain

| Option | Meaning |
|-|-|
| `-d`, `--drive SPEED` | A drive's speed. Repeat it for panels side by side, on the same axes. |
| `-b`, `--buffer SIZE` | The buffer's size. |
| `-l`, `--loading-screen MS` | Show the stalls that a loading screen this long leaves. The default is none. |
| `-n`, `--names N` | How many late assets each panel of the chart names. The default is 16. |
| `-o`, `--out FILE` | Save the SVG and print the summary. Without it, the SVG is printed. |
| `--reorder FILE` | Save the list, in order of need if that's better. See below. |
| `--top N` | The most late assets that the summary lists for each drive. See below. |

Only `--drive` may be repeated. Any other of these that's given twice is refused, even with the same
value.

It exits with 1 if assets are too large for the buffer, and names each, even with `--top`. It exits
with 2 for a wrong option or list, and with 3 if the output can't be written. A closed pipe ends it
with 141.

An `--out` or a `--reorder` that would replace the list is refused. If the list comes on standard
input or through any pipe, under any name, that means every file that holds exactly the same text.
One that's named as an ordinary file may be saved over a separate copy of itself. A list that's
changed on its way in, as by `sort`, can't be recognized, so either option can replace the file that
it came from.

## The list
It's a CSV file in read order, or `-` for standard input. Other columns are ignored, but no two
columns may have the same name.

    name,size,unpack_ms,needed_ms
    shaders,18MB,260,0
    docks textures,90MB,200.5,900

`size` is in bytes, or has a unit such as MB (1,000,000) or MiB (1,048,576). `unpack_ms` is how long
the asset takes to unpack, and `needed_ms` is when it's first needed, from the start of play.

Sizes, speeds and the buffer are all in bytes. A unit that begins with a capital letter and ends in
a small `b`, such as `Kb`, `Gb` or `Mib`, looks like bits and is refused. Otherwise case is ignored,
so `mb`, `gib` and `MB/S` mean bytes. `mb` can't be told from bits, so divide a figure in bits by 8.

A time, in either column or in `--loading-screen`, may have any number of decimal places and an
exponent, as in `16.666666666666668` or `1.5E+03`. It's rounded as it's written to the nearest
nanosecond (six places), with a half going up. From then on the rounded value is the time, for every
rule and in all that's printed. A time is refused if it's below zero, however slightly, or if it's
over 9223372036854.775807 ms once it's rounded.

The drive reads one asset at a time, once the buffer has room for all of it. One unpacker takes each
asset when it's fully read. When that finishes, the asset is delivered and its room is free.

## A shorter summary
`--top N` cuts each drive's table of late assets to N rows, where N is a whole number, at least 1.
It keeps the asset that sets the head start, then the longest stalls, and then those that are late
by the most. Stalls of equal length go by lateness. Figures are compared as they're printed, and a
tie goes to the row that's higher in the full table. The rows that are kept stay in their order, and
a last line counts any that were left out:

    Late at 100 MB/s with no loading screen:
    needed at  late by   stall  asset
         0 ms   500 ms  500 ms  hero
       950 ms   650 ms   50 ms  storm
    and 4 more late assets

It doesn't change the tables that compare the drives, the verdict, the chart or the saved list.

## A better read order
`--reorder FILE` saves the list in one order for all the drives, with the same header and rows and
the text of every cell. FILE can't be the list, standard output or the chart's file.

An optional column `after` names the assets that must be read before this one, separated by `;`. So
a name with `;` in it can't be used there. Empty entries and the spaces around a name are ignored,
and otherwise names match as they're written. A name means every earlier row that has it, and the
list is refused if there's none. Without `--reorder`, the column is ignored.

    name,size,unpack_ms,needed_ms,after
    boss music,100MB,50,5000,
    shaders,10MB,100,4000,
    skin,20MB,40,3000,shaders
    terrain,50MB,100,500,
    hero,30MB,60,0,skin

An asset's **deadline** is the earliest `needed_ms` of itself and all that depend on it, directly or
through others. The **order by need** goes by deadline, with ties as given. It's taken only if it
shortens the head start on at least one drive and lengthens it on none. Otherwise the order is saved
as given. Lateness always counts from an asset's own `needed_ms`.

The summary is still for the order as given. With `-d 100MB/s -d 500MB/s -b 128MB`, it gains this:

    drive     as given  by need   floor
    100 MB/s  2,160 ms   700 ms  640 ms
    500 MB/s    550 ms   220 ms  220 ms
    Saved the order by need.

The **floor** is a head start that no order that keeps the dependencies can beat. The assets that
are due by a deadline take at least all their reads plus their shortest unpacking, and at least
their shortest read plus all their unpacking. The floor is the most that this overruns any deadline,
rounded up, or else zero. It can't always be reached, since it leaves out waits for room in the
buffer, and most of each stage's waits for the other.

If the order by need is taken, the chart has two rows on the same axes, "As given" and "By need".
Each panel in the second also gives the floor.

## Reading the chart
- **"The buffer adds 23,992 ms to the load"** is how much sooner that panel's last asset would be
  delivered with an unlimited buffer, rounded up. The line is left out if that's exactly zero.
- **The colored staircase** is what's been delivered. Amber is time that an unlimited buffer would
  save. The rest is blue where the drive is the slower stage, and green where unpacking is. Each
  column of pixels has the color that has most of it.
- **The bottleneck strip** splits each column from top to bottom among the drive, unpacking and the
  buffer, by their shares of the loading time in it.
- **The black staircase** is what play needs if it never pauses. The dashed one is the same after
  the head start.
- **Red shading** is a shortfall: bytes that are needed and haven't arrived. There can be one while
  the total delivered is ahead, if the wrong assets were read first. A pale wash rises above it.
- **The play strip** shows the stalls of a game that freezes until a missing asset arrives. Loading
  goes on meanwhile, so not every late asset causes a stall of its own. A column is solid red if
  play is stalled for at least half of its time. With less, however little, it's pink, for "brief
  stalls".
- **The list** has a bar for each late asset, from its need to its delivery, with any stall in
  darker red. The asset that sets the head start is in bold.

## What's proved, and what's tested
These are proved for every run that finishes. They're about the figures that are worked out.
Printing and drawing those figures is only tested.
- **The head start.** With it no asset is late, and with any shorter one an asset is. The asset that
  sets it is the one that would be latest without it.
- **Delivery.** An asset's bytes are delivered only after all of it is read and then unpacked, in
  the order given.
- **The buffer.** A read starts only when the asset fits beside those still in the buffer, and
  neither the drive nor the unpacker waits longer than it has to.
- **Assets that are too large.** Those picked out are exactly the ones larger than the buffer, in
  read order and with any repeats. A list that has one is never run.
- **Bottlenecks.** Every moment up to the last delivery has exactly one, by the rule in NOTES.md. In
  all, the buffer is blamed for just the time that an unlimited one would save. Neither the drive
  nor the unpacker is blamed while it stands idle. Sharing them out among the columns of pixels is
  only tested.
- **What the buffer adds.** It's how much sooner the last asset is delivered with a buffer that
  holds every asset at once, rounded up. So it's above zero just when the buffer lengthens the load.
- **Stalls.** Play stalls just when it reaches an asset that's missing, and until that arrives. With
  the head start there are none. A shorter loading screen and its stalls add up to the head start,
  once their sum is rounded up.
- **Late assets.** Each is found once, with its lateness rounded up, and no other is. The stall
  that's listed beside each is only tested.
- **The rows that `--top` keeps.** There are N, or all if there are fewer, and with the count left
  out they add up to all the late assets. They have the full table's figures and order, and the
  asset that sets the head start is always among them. The rest are chosen from the full table's
  figures, by the rule in "A shorter summary".
- **Shortfalls.** At every moment, the bytes that play needs are counted correctly, and so are the
  assets and bytes that are missing. A column of pixels is picked for shading just when a shortfall
  falls in it. Its shading covers the missing bytes, and is at least 4 pixels deep. Turning times
  and bytes into pixels is only tested.
- **Rounding a time.** Its digits and exponent give the nearest nanosecond, with a half going up,
  and it's too long just when that's over the limit. Picking the sign, the digits and the exponent
  out of the text is only tested.
- **Names.** A name that's been read has no control character, line break or direction mark, and
  nothing that XML forbids.
- **The order to save.** It has every row exactly once, and each after all that it depends on. A new
  order is taken just when it shortens a head start and lengthens none, and running it gives the
  head starts that were reported. The new order should be the order by need, but that's only tested,
  as are reading the `after` column and writing the rows to the file.
- **The floor.** No order that keeps the dependencies has a shorter head start, with any buffer.
  It's only tested that the floor is as high as the rule in "A better read order" makes it.

It's also proved that finding the deliveries, the head start, the bottlenecks and the stalls can't
overflow or panic, for any list, speed, buffer and loading screen that's accepted.

The rest is only tested, mostly on random lists at every scale, with odd speeds and fractions of a
millisecond:
- Reading the numbers in the list and the options, and printing the summary. The whole command is
  compared with a model in exact arithmetic, which also checks the stall that's listed for each
  asset, and the tables that `--top` cuts. Times are tried in every spelling and compared with exact
  arithmetic too, and every unit is tried in every mix of cases, wherever one can be written.
- That an option that's given twice is refused. Each is tried in both of its spellings.
- That `--top` leaves the rest of the summary, the chart and the saved list alone. That has only
  worked examples.
- All that's drawn. The staircases, the shading, the strips, the late assets' bars and the lines
  from their labels are read back from the SVG, and compared with their true positions on its axes.
  So are the staircases of panels side by side. Each column of a strip is compared with its exact
  shares, and each panel's floor and line about the buffer with the model. The room that's left for
  a name is compared with a browser's widths for the Latin, Greek and Russian alphabets. With those
  widths, no text in a panel overlaps another or leaves it. The rest of the layout has only worked
  examples.
- That a chart is saved whole or not at all, and not over a list that reaches the command unchanged,
  whether by name, on standard input, or through a pipe, a descriptor or a here-string.
- The saved list. The command's order, table and verdict are compared with the model, on lists with
  dependencies and repeated names, and the saved list is then run and gets the head starts that were
  reported. Every cell keeps its text. It's saved whole or not at all, and never to the list, the
  chart's file or standard output. Half a million assets are reordered, with long chains and with
  one name for them all.
- The chart's second row. Its staircases are read back like the others, on the same axes. That it
  clears the first row, however many assets are named, has only worked examples.
- That a name keeps its other characters and is escaped, that the chart is well-formed XML, and that
  every asset that's too large is then printed.
- That listing the late assets, adding up shortfalls and the buffer's time, finding the floor,
  printing and drawing don't overflow, with the numbers at their limits. That's also checked at run
  time, so the program would stop, and not misreport.
