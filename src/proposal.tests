import ./assets
import ./ticks { Drive }

// Takes rows of "name,size,unpack_ms,needed_ms,after", with spaces between them.
fn proposal_for(rows: Str, speeds: [Int] = [1000]) -> Proposal {
  text = "name,size,unpack_ms,needed_ms,after\n{rows.replace(" ", "\n")}"
  setup = Setup { assets: assets.parse(text), buffer: Int.max_value() }
  Proposal(setup, dependencies.parse(text), speeds.map(speed => setup.run_on(Drive { speed })))
}

test "the order goes by deadline, with ties as given" {
  proposal = proposal_for("a,9,0,90, b,1,0,80, c,1,0,5, d,1,0,70, e,1,0,5,d;b f,1,0,0,")
  expect proposal.is_taken and proposal.saved_order == [5, 1, 2, 3, 4, 0]
}

test "lateness still counts from an asset's own need" {
  proposal = proposal_for("music,50,0,900, skin,10,0,800, hero,10,0,0,skin")
  late = proposal.outcomes[0].late_assets()
  expect late.map(one => "{proposal.by_need.assets[one.asset].name} {one.late_ms}") == ["hero 20"]
}

test "the order is taken if it helps on one drive, and changes nothing on another" {
  expect proposal_for("a,10,0,90, b,10,0,5,", each([1000, 9000], [9000, 1000])).is_taken
}

test "the order isn't taken if it does harm on any drive" {
  rows = "navigation,10,1000,200, terrain,100,10,0,"
  expect proposal_for(rows, [900]).is_taken
  proposal = proposal_for(rows, each([100, 900], [900, 100]))
  expect not proposal.is_taken and proposal.saved_order == [0, 1]
}

test "a gain that's lost in rounding doesn't count" {
  expect not proposal_for("a,0,0.5,90, b,0,0.5,0,").is_taken
  expect proposal_for("a,0,0.500001,90, b,0,0.5,0,").is_taken
}
