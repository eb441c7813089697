// The order by need, and whether it's better than the order as given.
import ./dependencies { Links }
import ./floor
import ./outcome { Outcome, Setup }
import ./units { Milliseconds }

pub data Proposal {
  by_need: Setup,
  outcomes: List<Outcome>,  // how the order by need fares on each drive
  floors_ms: List<i128>,    // one for each drive
  is_taken: Bool,
  saved_order: List<Int>,  // the rows to save, by their positions in the list as given
}

// `given` has the outcome of `setup` on each drive.
pub fn Proposal.new(setup: Setup, links: [Links], given: [Outcome]) -> Proposal {
  deadlines = dependencies.deadlines(setup.assets, links)
  order = order_by_need(deadlines)
  by_need = Setup { ..setup, assets: order.map(row => setup.assets[row]) }
  outcomes = given.map(outcome => by_need.run_on(outcome.drive))
  is_taken = is_better(outcomes, given)
  Proposal {
    by_need,
    outcomes,
    floors_ms: given.map(outcome => floor.in_ms(setup.assets, deadlines, outcome.drive)),
    is_taken,
    saved_order: if is_taken { order } else { order_as_given(order.size) },
  }
}

fn order_as_given(count: Size) -> List<Int> { List.filled_by(count, row => row) }

fn order_by_need(deadlines: [Milliseconds]) -> List<Int> {
  var order = order_as_given(deadlines.size)
  order.sort_by(row => (deadlines[row].units, row))
  order
}

// It goes by the head starts as they're reported, so a gain that's lost in rounding doesn't count.
fn is_better(outcomes: [Outcome], given: [Outcome]) -> Bool {
  require outcomes.size == given.size

  gains = List.filled_by(given.size, at => given[at].head_start_ms - outcomes[at].head_start_ms)
  gains.any(gain => gain > 0) and gains.all(gain => gain >= 0)
}
