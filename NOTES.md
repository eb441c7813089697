# Notes

## Open questions about the spec
- **What does the buffer hold?** We take it to be a staging buffer between the drive and the
  unpacker. An asset takes room for its whole size when its read starts, and gives it back when it's
  delivered. If assets stayed until play needed them, some orders would fail with any head start,
  however long, and the spec has no such case.
- **Can unpacking begin before an asset is fully read?** We say no, which is why an asset has to fit
  in the buffer. The drive does read later assets while an earlier one is unpacked.
- **What is an unpacking cost?** We take it to be a time for the whole asset, on a single unpacker.
- **Packed or unpacked bytes?** An asset has one size, which the drive, the buffer and the chart all
  count.

## Rules that must always hold
1. With the reported head start, no asset is late. With a millisecond less, one is.
2. An asset isn't delivered until all of it has been read and then unpacked, in the order given.
3. The buffer never holds more than its size, and neither stage waits without a reason.
4. Every asset that's too large for the buffer is named, and no other.
5. A shortfall is shaded just when play needs an asset that hasn't been delivered, however many
   other bytes have been.
6. Every moment of loading has exactly one bottleneck.
7. No asset's name can break the chart or the terminal.

## Other rules
