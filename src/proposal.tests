import ./runs { run_rows }

test "the order goes by deadline, with ties as given" {
  proposal = run_rows("a,9,0,90, b,1,0,80, c,1,0,5, d,1,0,70, e,1,0,5,d;b f,1,0,0,").proposal()
  expect proposal.is_taken and proposal.saved_order == [5, 1, 2, 3, 4, 0]
}

test "lateness still counts from an asset's own need" {
  by_need = run_rows("music,50,0,900, skin,10,0,800, hero,10,0,0,skin").proposal().by_need
  late = by_need.outcomes[0].late_assets()
  expect late.map(one => "{by_need.setup.assets[one.asset].name} {one.late_ms}") == ["hero 20"]
}

test "the order is taken if it helps on one drive, and changes nothing on another" {
  expect run_rows("a,10,0,90, b,10,0,5,", each([1000, 9000], [9000, 1000])).proposal().is_taken
}

test "the order isn't taken if it does harm on any drive" {
  rows = "navigation,10,1000,200, terrain,100,10,0,"
  expect run_rows(rows, [900]).proposal().is_taken
  proposal = run_rows(rows, each([100, 900], [900, 100])).proposal()
  expect not proposal.is_taken and proposal.saved_order == [0, 1]
}

test "a gain that's lost in rounding doesn't count" {
  expect not run_rows("a,0,0.5,90, b,0,0.5,0,").proposal().is_taken
  expect run_rows("a,0,0.500001,90, b,0,0.5,0,").proposal().is_taken
}
