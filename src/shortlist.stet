// Which late assets to name, when there isn't room for them all.
import ./assets { is_countable }
import ./outcome { LateAsset, Outcome, Setup }
import ./ticks { Drive }

// `worst` has the most harmful first.
pub data Selection { worst: List<LateAsset>, left_out: Int }

spec fn is_preferred(outcome: Outcome, one: LateAsset, other: LateAsset) -> Bool {
  if outcome.deciding_asset == other.asset { return false }
  if outcome.deciding_asset == one.asset { return true }
  if one.stall_ms != other.stall_ms { return one.stall_ms > other.stall_ms }
  if one.late_ms != other.late_ms { return one.late_ms > other.late_ms }
  outcome.is_listed_before(one, other)
}

// Prefers the asset that sets the head start, then the longest stalls, and then the latest assets.
// The sort is stable, so a tie goes to the one that's needed first, and then that's read first.
pub fn select(outcome: Outcome, most: Int) -> Selection {
  var worst = outcome.late_assets()
  worst.sort_by(late => (outcome.deciding_asset != late.asset, -late.stall_ms, -late.late_ms))
  late_count = worst.size
  worst.truncate(most)
  Selection { left_out: late_count - worst.size, worst }
}

pub fn Selection.in_play_order(self, outcome: Outcome) -> List<LateAsset> {
  @worst.sorted_by(late => (outcome.deliveries[late.asset].needed, late.asset))
}

// One drive's table of late assets. Its rows are in the order that play needs them.
pub data Listing { rows: List<LateAsset>, left_out: Int }

pub fn listing(outcome: Outcome, most_rows: Int?) -> Listing {
  claim result.rows.size + result.left_out == outcome.late_assets().size
  claim match most_rows {
    some(most) => result.rows.size == min(most, outcome.late_assets().size)
    none => result.rows == outcome.late_assets()
  }

  // Each row is one of the full table's, with the same figures. They're in its order, so none
  // repeats.
  claim every row in result.rows { outcome.late_assets().has(row) }
  claim outcome.is_in_play_order(result.rows)

  claim every late in outcome.late_assets() {
    result.rows.has(late) or every row in result.rows { is_preferred(outcome, row, late) }
  }

  most = most_rows else return Listing { rows: outcome.late_assets(), left_out: 0 }
  selection = select(outcome, most)
  Listing { rows: selection.in_play_order(outcome), left_out: selection.left_out }
}

// If a table has any row, it has the asset that sets the head start.
pub proof fn the_deciding_asset_is_never_cut(setup: Setup, drive: Drive, most: Int) {
  require most >= 1, is_countable(setup.assets)
  require every asset in setup.assets { asset.size <= setup.buffer }
  claim if setup.run_on(drive) returns outcome and listing(outcome, most) returns cut {
    cut.rows.size + cut.left_out == 0 or cut.rows.any(row => outcome.deciding_asset == row.asset)
  }

  // If any asset is late, then so is the one that sets the head start, which is the latest.
  outcome = setup.run_on(drive)
  late = outcome.late_assets()
  if late.size > 0 {
    prove outcome.deliveries[late[0].asset].lateness(0) > outcome.play_start
    prove outcome.deciding_asset is some(asset) and late.count(entry => entry.asset == asset) == 1
    prove late.any(entry => outcome.deciding_asset == entry.asset)
  }
}
