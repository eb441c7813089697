# Notes

## Open questions about the spec
None.

## Rules that must always hold
1. With the reported head start, no asset is late. With a millisecond less, one is.
2. An asset isn't delivered until all of it has been read and then unpacked, in the order given.
3. The buffer never holds more than its size, and neither stage waits without a reason.
4. Every asset that's too large for the buffer is named, and no other, even with `--top`.
5. A shortfall is shaded just when play needs an asset that hasn't been delivered, however many
   other bytes have been.
6. Every moment of loading has exactly one bottleneck, and it's never a stage that's standing idle.
7. No asset's name can break the chart or the terminal.
8. No list or option that's accepted makes the arithmetic overflow.
9. No `--out` or `--reorder` replaces a list that reached the command unchanged, however it got
   there. A list that's changed on its way, as by `sort`, can't be recognized, so either can replace
   the file that it came from.
10. A unit with a capital first and a small `b` last never gives a chart.
11. A time that's accepted is read to within half a nanosecond of what was written, however it's
    spelled.
12. The list that `--reorder` saves has every row exactly once, with the text of every cell, and
    each row after all that it depends on.
13. Run again with the same drives and buffer, the saved list gets the head starts that were
    reported for its order, and none is longer than before.
14. No order that keeps the dependencies has a head start below the floor.
15. The list is saved whole or not at all, and never to the chart's file or standard output. A run
    that exits with 1 or 2 writes neither file.
16. A row that `--top` keeps has the same figures as without it, and the rows kept and the count
    left out add up to all the late assets.
17. The asset that sets the head start is never cut from a table of late assets.
18. No option's value is silently replaced by another.
19. Whenever the buffer lengthens a load, that panel says by how much.

## Other rules
- The buffer is for staging, between the drive and the unpacker. An asset takes room for its whole
  size when its read starts, and leaves when it's delivered, whether or not play needs it yet.
- Unpacking begins only after the whole read, and its cost is a time on one unpacker. The drive
  reads later assets meanwhile.
- An asset has one size, which the drive, the buffer and the chart all count.
- An asset that arrives just as it's needed is on time, and one that just fills the buffer fits.
- The drive has a steady speed and no seek time. Loading starts when the loading screen does.
- Once times are read, all that's worked out from them is exact until it's reported, and is then
  rounded up to a millisecond. So the stalls that are listed can add up to a little more than their
  total.
- If an asset is too large, it's named and no chart is made.
- A list is refused if it's empty, or if its total bytes or total nanoseconds of unpacking don't fit
  in 64 bits.
- A fraction of a byte, as in `1.1KiB`, is dropped.
- Sizes and times may be zero, and names may repeat. A control character in a name is shown as �.
- Assets that are needed at the same moment make one stall, named for the last to arrive.
- If several assets tie for a stall or for the head start, the one that's read first is named.
- A bottleneck is found for each asset's turn, which runs from when the asset before it begins
  unpacking until it does itself. As much of that as it would take with an unlimited buffer goes to
  the drive, if the unpacker would then have had to wait for the read, and otherwise to unpacking.
  That share comes as soon as its stage is working, and the rest goes to the buffer. So amber is
  where the drive waits for room, or the unpacker for a read that such a wait put off. The last
  asset's unpacking goes to unpacking.
- A panel that can't name every late asset prefers the one that sets the head start, then the
  longest stalls, and then the latest assets. It says how many it left out.
- The smallest shortfall or stall is still drawn large enough to see. A column that has the end of
  the loading screen and some of a stall shows the stall.
- A bottleneck's share of a column is rounded to whole pixels, so one that's under a pixel may not
  be drawn. The strip ends at the column's edge that's nearest to the last delivery.
- The time axis ends at about twice the longest load or loading screen, if play goes on past that.
- A line of a panel's heading that would be too wide is set in smaller type. An axis that reaches a
  million seconds or terabytes is labeled with exponents, as in `2.5e6 s`.
- A list that's named by a descriptor, as `/dev/stdin` or `/dev/fd/3`, is protected as one from a
  pipe is, even if the shell opened it from a file. A link to an ordinary file counts as that file.
- If `--out` leads to standard output, as `/dev/stdout` does, the summary is left out.
- In `after`, as in every other column, the spaces that are ignored are spaces and tabs. Names that
  differ only in case, or in control characters that are all shown as �, are different names.
- A name in `after` that's unknown is reported before any asset that's too large, as other mistakes
  in the list are. Only the first is named.
- The saved list has LF line ends, quotes only where they're needed, and no blank lines. It begins
  with a byte-order mark if the list did.
- The list is saved before the chart is made. If it can't be saved, there's no chart or summary. If
  only the chart can't be written, the list stays saved.
- Without `--out`, `--reorder` prints just the chart, so there's no table and no verdict.
- The `after` cells aren't rewritten, so in the saved list a name also means any later row of that
  name that has moved ahead. That changes no deadline.
- While neither file exists, `--reorder` and `--out` are compared by their paths, with links
  followed. So names that differ only in case count as two files, even on a disk that ignores it.
- `--top` is read as `--names` is, so a number that doesn't fit in 64 bits is refused. Without a
  summary to print, it's still checked, and then has no effect.
