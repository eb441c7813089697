// The order by need, and whether it's better than the order as given.
import ./assets { is_countable }
import ./dependencies { Links, is_allowed }
import ./floor
import ./outcome { Outcome, Setup }
import ./results { Results }
import ./units { Milliseconds }

pub data Proposal {
  by_need: Results,
  floors_ms: List<i128>,  // one for each drive
  is_taken: Bool,
  saved_order: List<Int>,  // the rows to save, by their positions in the list as given
}

pub fn Proposal.new(given: Results, links: [Links]) -> Proposal {
  proved require every asset in given.setup.assets { asset.size <= given.setup.buffer }
  proved require is_countable(given.setup.assets)
  claim links.size == given.setup.assets.size and is_allowed(result.saved_order, links)
  claim result.is_taken == is_better(result.by_need.outcomes, given.outcomes)

  // What's saved is the order that its figures were worked out for.
  claim if result.is_taken {
    result.by_need.setup == rearranged(given.setup, result.saved_order)
  } else {
    result.saved_order == range_list(0, given.setup.assets.size)
  }

  claim result.by_need.outcomes.size == given.outcomes.size
  claim every at, outcome in given.outcomes {
    result.by_need.outcomes[at] == result.by_need.setup.run_on(outcome.drive)
  }

  claim result.floors_ms.size == given.outcomes.size
  claim every at, outcome in given.outcomes {
    list = given.setup.assets
    result.floors_ms[at] == floor.in_ms(list, dependencies.deadlines(list, links), outcome.drive)
  }

  drives = given.outcomes.map(outcome => outcome.drive)
  deadlines = dependencies.deadlines(given.setup.assets, links)
  order = order_by_need(deadlines)
  by_need = Results(rearranged(given.setup, order), drives)
  is_taken = is_better(by_need.outcomes, given.outcomes)
  Proposal {
    by_need,
    floors_ms: drives.map(drive => floor.in_ms(given.setup.assets, deadlines, drive)),
    is_taken,
    saved_order: if is_taken { order } else { order_as_given(order.size) },
  }
}

fn order_as_given(count: Size) -> List<Int> {
  claim result == range_list(0, count)

  List.filled_by(count, row => row)
}

fn rearranged(setup: Setup, order: [Int]) -> Setup {
  proved require is_permutation(order, range_list(0, setup.assets.size))
  claim result.buffer == setup.buffer and result.loading_screen == setup.loading_screen
  claim is_permutation(result.assets, setup.assets)
  claim result.assets.size == order.size
  claim every at, row in order { setup.assets.get(row) == result.assets[at] }

  Setup { ..setup, assets: order.map(row => setup.assets[row]) }
}

fn order_by_need(deadlines: [Milliseconds]) -> List<Int> {
  claim is_permutation(result, range_list(0, deadlines.size))
  claim every row in result { 0 <= row < deadlines.size }
  claim every later in 0..result.size {
    every earlier in 0..later {
      (deadlines[result[earlier]].units, result[earlier])
        < (deadlines[result[later]].units, result[later])
    }
  }

  var order = order_as_given(deadlines.size)
  order.sort_by(row => (deadlines[row].units, row))
  order
}

// It goes by the head starts as they're reported, so a gain that's lost in rounding doesn't count.
fn is_better(outcomes: [Outcome], given: [Outcome]) -> Bool {
  require outcomes.size == given.size
  claim result
    == ((any at in 0..given.size { outcomes[at].head_start_ms < given[at].head_start_ms })
      and every at in 0..given.size { outcomes[at].head_start_ms <= given[at].head_start_ms })

  gains = List.filled_by(given.size, at => given[at].head_start_ms - outcomes[at].head_start_ms)
  gains.any(gain => gain > 0) and gains.all(gain => gain >= 0)
}
