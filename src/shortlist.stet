// Which late assets to name, when there isn't room for them all.
import ./outcome { LateAsset, Outcome }

// `worst` has the most harmful first.
pub data Selection { worst: List<LateAsset>, left_out: Int }

// Prefers the asset that sets the head start, then the longest stalls, and then the latest assets.
// The sort is stable, so a tie goes to the one that's needed first, and then that's read first.
pub fn select(outcome: Outcome, most: Int) -> Selection {
  var worst = outcome.late_assets()
  worst.sort_by(late => (outcome.deciding_asset != late.asset, -late.stall_ms, -late.late_ms))
  late_count = worst.size
  worst.truncate(most)
  Selection { left_out: late_count - worst.size, worst }
}

pub fn Selection.in_play_order(self, outcome: Outcome) -> List<LateAsset> {
  @worst.sorted_by(late => (outcome.deliveries[late.asset].needed, late.asset))
}

// One drive's table of late assets. Its rows are in the order that play needs them.
pub data Listing { rows: List<LateAsset>, left_out: Int }

pub fn listing(outcome: Outcome, most_rows: Int?) -> Listing {
  most = most_rows else return Listing { rows: outcome.late_assets(), left_out: 0 }
  selection = select(outcome, most)
  Listing { rows: selection.in_play_order(outcome), left_out: selection.left_out }
}
