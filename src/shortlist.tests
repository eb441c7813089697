import ./runs { run_trial }
import ./samples

test "no asset is left out while a less harmful one is named" (seed: u64, most: samples.Small) {
  outcome = run_trial(samples.varied(seed)).given.outcomes[0]
  listed = Shortlist(outcome, most)
  left_out = outcome.late_assets().filter(late => not listed.rows.has(late))
  expect listed.left_out == left_out.size
  expect left_out.is_empty() or listed.rows.size == most
  for named in listed.rows {
    for other in left_out {
      expect outcome.deciding_asset != other.asset
      expect outcome.deciding_asset == named.asset
        or (named.stall_ms, named.late_ms) >= (other.stall_ms, other.late_ms)
    }
  }
}

test "worst first, each row is the next one that a longer shortlist adds" (seed: u64) {
  outcome = run_trial(samples.varied(seed)).given.outcomes[0]
  worst = Shortlist(outcome, 16).worst_first(outcome)
  expect worst.size == min(outcome.late_assets().size, 16)
  for at, late in worst {
    expect Shortlist(outcome, at + 1).rows.has(late) and not Shortlist(outcome, at).rows.has(late)
  }
}
