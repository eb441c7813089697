// Which late assets to name, when there isn't room for them all.
import ./assets { is_countable }
import ./outcome { LateAsset, Outcome, Setup }
import ./ticks { Drive }

// A panel of the chart and a table of the summary each show one. Its rows are in the order that
// play needs them, and `left_out` counts the other late assets.
pub data Shortlist { rows: List<LateAsset>, left_out: Int }

spec fn is_preferred(outcome: Outcome, one: LateAsset, other: LateAsset) -> Bool {
  if outcome.deciding_asset == other.asset { return false }
  if outcome.deciding_asset == one.asset { return true }
  if one.stall_ms != other.stall_ms { return one.stall_ms > other.stall_ms }
  if one.late_ms != other.late_ms { return one.late_ms > other.late_ms }
  outcome.is_listed_before(one, other)
}

pub fn Shortlist.new(outcome: Outcome, most_rows: Int?) -> Shortlist {
  claim result.rows.size + result.left_out == outcome.late_assets().size
  claim match most_rows {
    some(most) => result.rows.size == min(most, outcome.late_assets().size)
    none => result.rows == outcome.late_assets()
  }

  // Each row is one of the full table's, with the same figures. They're in its order, so none
  // repeats.
  claim every row in result.rows { outcome.late_assets().has(row) }
  claim outcome.is_in_play_order(result.rows)

  claim every late in outcome.late_assets() {
    result.rows.has(late) or every row in result.rows { is_preferred(outcome, row, late) }
  }

  var rows = outcome.late_assets()
  late_count = rows.size
  if most_rows is some(most) and most < late_count {
    rows.sort_by(late => rank(outcome, late))
    rows.truncate(most)
    rows.sort_by(late => (outcome.deliveries[late.asset].needed, late.asset))
  }

  Shortlist { left_out: late_count - rows.size, rows }
}

// The same rows in the order that they were chosen, for where there's room for only some of them.
pub fn Shortlist.worst_first(self, outcome: Outcome) -> List<LateAsset> {
  @rows.sorted_by(late => rank(outcome, late))
}

// The asset that sets the head start comes first, then the longest stalls, and then the latest
// assets. Sorts are stable, so a tie goes to the one that's needed first, and then that's read
// first.
fn rank(outcome: Outcome, late: LateAsset) -> (Bool, i128, i128) {
  (outcome.deciding_asset != late.asset, -late.stall_ms, -late.late_ms)
}

// If a table has any row, it has the asset that sets the head start.
pub proof fn the_deciding_asset_is_never_cut(setup: Setup, drive: Drive, most: Int) {
  require most >= 1, is_countable(setup.assets)
  require every asset in setup.assets { asset.size <= setup.buffer }
  claim if setup.run_on(drive) returns outcome and Shortlist(outcome, most) returns cut {
    cut.rows.size + cut.left_out == 0 or cut.rows.any(row => outcome.deciding_asset == row.asset)
  }

  // If any asset is late, then so is the one that sets the head start, which is the latest.
  outcome = setup.run_on(drive)
  late = outcome.late_assets()
  if late.size > 0 {
    prove outcome.deliveries[late[0].asset].lateness(0) > outcome.play_start
    prove outcome.deciding_asset is some(asset) and late.count(entry => entry.asset == asset) == 1
    prove late.any(entry => outcome.deciding_asset == entry.asset)
  }
}
