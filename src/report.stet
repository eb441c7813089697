// The results in words.
import unicode
import ./outcome { Outcome, Setup }
import ./proposal { Proposal }
import ./results { Results }
import ./shortlist { Shortlist }
import ./units { ms_text, rough_size_text, size_text, speed_text }

pub fn describe(setup: Setup) -> Text {
  count = setup.assets.size.with_noun("asset", "assets")
  total = rough_size_text(setup.assets.sum(asset => asset.size))
  "{count}, {total} in all, through a buffer of {size_text(setup.buffer)}"
}

fn loading_screen(setup: Setup) -> Text {
  if setup.loading_screen == 0 { return "no loading screen" }
  "a loading screen of {ms_text(setup.loading_screen)}"
}

pub fn describe_stalls(setup: Setup, outcome: Outcome) -> Text {
  if outcome.stalls.is_empty() { return "No stalls with {loading_screen(setup)}" }
  count = outcome.stalls.size.with_noun("stall", "stalls")
  "{count} with {loading_screen(setup)}, {ms_text(outcome.stalled_ms())} in all"
}

pub fn describe_left_out(count: Int) -> Text {
  "and {count.with_noun("more late asset", "more late assets")}"
}

// A table that compares the drives, another for any proposal, and then the late assets on each.
pub fn summary(given: Results, proposed: Proposal?, most_rows: Int?) -> Text {
  setup = given.setup
  var text = "{describe(setup)}\n\n{comparison(given)}"
  if proposed is some(proposal) {
    text.add("\n{order_table(given, proposal)}")
    text.add("Saved the order {if proposal.is_taken { "by need" } else { "as given" }}.\n")
  }

  for outcome in given.outcomes {
    if outcome.stalls.is_empty() { continue }
    text.add("\nLate at {speed_text(outcome.drive.speed)} with {loading_screen(setup)}:\n")
    text.add(late_table(setup, outcome, most_rows))
  }

  text
}

fn comparison(given: Results) -> Text {
  var rows: List<List<Text>> = [["drive", "head start", "stalls", "set by"]]
  for outcome in given.outcomes {
    rows.push([
      speed_text(outcome.drive.speed),
      ms_text(outcome.head_start_ms),
      outcome.stalls.size.with_commas(),
      if outcome.deciding_asset is some(asset) { given.setup.assets[asset].name } else { "-" },
    ])
  }

  unicode.format_table(rows, [:left, :right, :right])
}

fn order_table(given: Results, proposal: Proposal) -> Text {
  var rows: List<List<Text>> = [["drive", "as given", "by need", "floor"]]
  for at, outcome in given.outcomes {
    rows.push([
      speed_text(outcome.drive.speed),
      ms_text(outcome.head_start_ms),
      ms_text(proposal.by_need.outcomes[at].head_start_ms),
      ms_text(proposal.floors_ms[at]),
    ])
  }

  unicode.format_table(rows, [:left, :right, :right, :right])
}

fn late_table(setup: Setup, outcome: Outcome, most_rows: Int?) -> Text {
  listed = Shortlist(outcome, most_rows)
  var rows: List<List<Text>> = [["needed at", "late by", "stall", "asset"]]
  for late in take listed.rows {
    asset = setup.assets[late.asset]
    stall = if late.stall_ms > 0 { ms_text(late.stall_ms) } else { "-" }
    rows.push([ms_text(asset.needed), ms_text(late.late_ms), stall, asset.name])
  }

  var text = unicode.format_table(rows, [:right, :right, :right])
  if listed.left_out > 0 { text.add("{describe_left_out(listed.left_out)}\n") }
  text
}
