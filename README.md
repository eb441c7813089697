# loadchart

Charts the bytes that a drive delivers against the bytes that a game needs. The SVG shows where play
would stall, which assets are responsible, and the **head start**: the shortest loading screen, in
whole milliseconds, that has every asset on time.

    stet build -o tmp/loadchart
    tmp/loadchart examples/harbor.csv -d 80MB/s -d 150MB/s -d 500MB/s -b 192MB -o tmp/harbor.svg

That saves the chart and prints this, followed by every late asset on each drive:

    16 assets, 900 MB in all, through a buffer of 192 MB

    drive     head start  stalls  set by
    80 MB/s     5,230 ms       7  ocean simulation
    150 MB/s    1,824 ms       3  ocean simulation
    500 MB/s      716 ms       1  docks terrain

| Option | Meaning |
|-|-|
| `-d`, `--drive SPEED` | A drive's speed. Repeat it for panels side by side, on the same axes. |
| `-b`, `--buffer SIZE` | The buffer's size. |
| `-l`, `--loading-screen MS` | Show the stalls that a loading screen this long leaves. The default is none. |
| `-n`, `--names N` | How many late assets each panel names. The default is 16. |
| `-o`, `--out FILE` | Save the SVG and print the summary. Without it, the SVG is printed. |

It exits with 1 if assets are too large for the buffer, and names each. It exits with 2 for a wrong
option or list, and with 3 if the output can't be written.

## The list
It's a CSV file in read order, or `-` for standard input. Other columns are ignored.

    name,size,unpack_ms,needed_ms
    shaders,18MB,260,0
    docks textures,90MB,200.5,900

`size` is in bytes, or has a unit such as MB (1,000,000) or MiB (1,048,576). `unpack_ms` is how long
the asset takes to unpack, and `needed_ms` is when it's first needed, from the start of play.

The drive reads one asset at a time, once the buffer has room for all of it. One unpacker takes each
asset when it's fully read. When that finishes, the asset is delivered and its room is free.

## Reading the chart
- **The colored staircase** is what's been delivered. Amber is time that an unlimited buffer would
  save. The rest is blue where the drive is the slower stage, and green where unpacking is.
- **The black staircase** is what play needs if it never pauses. The dashed one is the same after
  the head start.
- **Red shading** is a shortfall: bytes that are needed and haven't arrived. There can be one while
  the total delivered is ahead, if the wrong assets were read first. A pale wash rises above it.
- **The play strip** shows the stalls of a game that freezes until a missing asset arrives. Loading
  goes on meanwhile, so not every late asset causes a stall of its own.
- **The list** has a bar for each late asset, from its need to its delivery, with any stall in
  darker red. The asset that sets the head start is in bold.

## What's proved, and what's tested
Proved, for every run that returns:
- With the head start no asset is late, and with any shorter one an asset is.
- An asset is delivered only after all of it is read and then unpacked, in the order given.
- A read starts only when the asset fits beside those still in the buffer, and neither the drive nor
  the unpacker waits longer than it has to.
- The assets that are picked out as too large are exactly those larger than the buffer.
- The bottleneck stretches start at zero, with no gaps or overlaps.

Only tested:
- Reading the list and the options, making names safe, and all that's printed or drawn.
- Stalls and shortfalls, against models that step through time, and which asset sets the head start.
- Which bottleneck a stretch gets, and that the stretches end at the last delivery.
- That the largest numbers don't overflow. If one did, the program would stop, and not misreport.
