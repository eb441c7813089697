# Notes

## Open questions about the spec
None.

## Rules that must always hold
1. With the reported head start, no asset is late. With a millisecond less, one is.
2. An asset isn't delivered until all of it has been read and then unpacked, in the order given.
3. The buffer never holds more than its size, and neither stage waits without a reason.
4. Every asset that's too large for the buffer is named, and no other, even with `--top`.
5. A shortfall is shaded just when play needs an asset that hasn't been delivered, however many
   other bytes have been.
6. Every moment of loading has exactly one bottleneck, and it's never a stage that's standing idle.
   Whenever the buffer lengthens a load, that panel says by how much.
7. No asset's name can break the chart or the terminal.
8. No list or option that's accepted makes the arithmetic overflow.
9. A unit with a capital first and a small `b` last never gives a chart.
10. A time that's accepted is read to within half a nanosecond of what was written, however it's
    spelled.
11. No option's value is silently replaced by another.
12. Neither `--out` nor `--reorder` replaces a list that reached the command unchanged, however it
    got there, and the saved list never goes to the chart's file or standard output. Each file is
    saved whole or not at all, and a run that exits with 1 or 2 writes neither.
13. The saved list has every row exactly once, with the text of every cell, and each row after all
    that it depends on. Run again with the same drives and buffer, it gets the head starts that were
    reported for its order, and none is longer than before.
14. No order that keeps the dependencies has a head start below the floor.
15. `--top` never cuts the asset that sets the head start. A row that it keeps has the same figures
    as without it, and the rows kept and the count left out add up to all the late assets.

## Other rules
Reading the list and the options:
- A list is refused if it's empty, or if its total bytes or total nanoseconds of unpacking don't fit
  in 64 bits. So is a `--names` or a `--top` that doesn't fit, even if there's no summary to cut.
- Sizes and times may be zero, and names may repeat. A control character in a name is shown as �.
- In a size or a speed with a unit of kB or larger, a fraction of a byte is dropped, so `1.5365kB`
  is 1,536 bytes. But it's refused if that leaves nothing, as `0.0001kB` does. With no unit, or just
  B, a fraction is refused, as in `1536.5` or `-d 83333333.33`.
- A size or a speed is refused if its digits don't fit in 64 bits, as in
  `1.17737483978271484375MiB`. Eighteen digits always fit.
- The spaces that are ignored around a cell, or a name in `after`, are spaces and tabs. Names that
  differ only in case, or in control characters that are all shown as �, are different names.
- A mistake in the list, such as an unknown name in `after`, is reported before any asset that's too
  large. Only the first is named.

Loading and play:
- Loading starts when the loading screen does. The drive has a steady speed and no seek time, and
  reads later assets while one is being unpacked.
- An asset has one size, which the drive, the buffer and the chart all count. It leaves the buffer
  when it's delivered, whether or not play needs it yet.
- An asset that arrives just as it's needed is on time, and one that just fills the buffer fits.
- Assets that are needed at the same moment make one stall, named for the last to arrive. If several
  tie for a stall or for the head start, the one that's read first is named.
- Once times are read, all that's worked out from them is exact until it's reported, and is then
  rounded up to a millisecond. So the stalls that are listed can add up to more than their total, by
  up to 1 ms each. With 3,000 brief stalls, that can be 3,001 ms against 31.
- A bottleneck is found for each asset's turn, which runs from when the asset before it begins
  unpacking until it does itself. As much of that as it would take with an unlimited buffer goes to
  the drive, if the unpacker would then have had to wait for the read, and otherwise to unpacking.
  That share comes as soon as its stage is working, and the rest goes to the buffer. So amber is
  where the drive waits for room, or the unpacker for a read that such a wait put off. The last
  asset's unpacking goes to unpacking.

The chart:
- A panel that can't name every late asset chooses among them as `--top` does, and says how many it
  left out.
- Every shortfall and stall is drawn, but the smallest shortfall is shaded only 1 pixel wide and 4
  deep. A loading screen that lasts under half a column of pixels isn't drawn. A column that has the
  end of the loading screen and some of a stall shows the stall.
- A bottleneck's share of a column is rounded to whole pixels, so one that's under a pixel may not
  be drawn. The strip ends at the column's edge that's nearest to the last delivery.
- The time axis ends at about twice the longest load or loading screen, if play goes on past that.
- A line of a panel's heading that would be too wide is set in smaller type. An axis that reaches a
  million seconds or terabytes is labeled with exponents, as in `2.5e6 s`.

The outputs:
- A list that's named by a descriptor, as `/dev/stdin` or `/dev/fd/3`, is protected as one from a
  pipe is, even if the shell opened it from a file. A link to an ordinary file counts as that file.
- While neither file exists, `--reorder` and `--out` are compared by their paths, with links
  followed. So names that differ only in case count as two files, even on a disk that ignores it.
- If `--out` leads to standard output, as `/dev/stdout` does, the summary is left out.
- The list is saved before the chart is made. If it can't be saved, there's no chart or summary. If
  only the chart can't be written, the list stays saved.
- The saved list has LF line ends, quotes only where they're needed, and no blank lines. It begins
  with a byte-order mark if the list did.
- The `after` cells aren't rewritten, so in the saved list a name also means any later row of that
  name that has moved ahead. That changes no deadline.
