import unicode
import ../samples
import ./reading { groups, paths, slack, words }

// Returns where a line such as "M330 30v5" or "M0 30H12v5" ends.
fn end_of(leader: Str) -> (F64, F64) {
  numbers = unicode
    .split_where(leader[1..], char => char is ' ' | 'H' | 'v')
    .map(digits => digits.to_float() else panic("a command has a number"))
  match numbers {
    [x, y, down] | [_, y, x, down] => (x, y + down)
    else => panic("a leader has one of two shapes")
  }
}

test "each label points to where its late asset is needed" (seed: u64) {
  chart = reading.drawn(samples.varied(seed))
  outcome = chart.outcome
  labeled = words(groups(chart.picture, "callouts"))
    .map(name => name.trim_prefix("asset").to_int() else panic("a name has a number"))
  leaders = paths(chart.picture, "callouts")
  expect leaders.size == labeled.size
  expect labeled.first() == if outcome.stalls.is_empty() { none } else { outcome.deciding_asset }

  for index, asset in labeled {
    due = outcome.play_start + outcome.deliveries[asset].needed
    (x, y) = end_of(leaders[index])
    expect due < outcome.deliveries[asset].delivered
    expect (x - chart.x(due)).abs() <= 0.5 + slack
    expect y >= chart.needed_y(x + 0.5 + slack) - 0.5 - slack
    expect y <= chart.needed_y(x + 0.5 - slack) + 0.5 + slack
  }
}
