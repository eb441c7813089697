// Which late assets to name, when there isn't room for them all.
import ./outcome { LateAsset, Outcome }

// `worst` has the most harmful first.
pub data Selection { worst: List<LateAsset>, left_out: Int }

// Prefers the asset that sets the head start, then the longest stalls, and then the latest assets.
pub fn select(outcome: Outcome, most: Int) -> Selection {
  var worst = outcome.late_assets()
  worst.sort_by(late => (outcome.deciding_asset != late.asset, -late.stall_ms, -late.late_ms))
  late_count = worst.size
  worst.truncate(most)
  Selection { left_out: late_count - worst.size, worst }
}

pub fn Selection.in_play_order(self, outcome: Outcome) -> List<LateAsset> {
  @worst.sorted_by(late => (outcome.deliveries[late.asset].needed, late.asset))
}
