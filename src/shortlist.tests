import ./runs { run_trial }
import ./samples

test "no asset is left out while a less harmful one is named" (seed: u64, most: samples.Small) {
  outcome = run_trial(samples.varied(seed)).given.outcomes[0]
  selection = select(outcome, most)
  left_out = outcome.late_assets().filter(late => not selection.worst.has(late))
  expect selection.left_out == left_out.size
  expect left_out.is_empty() or selection.worst.size == most
  for named in selection.worst {
    for other in left_out {
      expect outcome.deciding_asset != other.asset
      expect outcome.deciding_asset == named.asset
        or (named.stall_ms, named.late_ms) >= (other.stall_ms, other.late_ms)
    }
  }
}
