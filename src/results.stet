// One read order, and how it fares on each of the drives that are compared.
import ./assets { is_countable }
import ./outcome { Outcome, Setup }
import ./ticks { Drive }

pub data Results { setup: Setup, outcomes: List<Outcome> }

pub fn Results.new(take setup: Setup, drives: [Drive]) -> Results {
  proved require every asset in setup.assets { asset.size <= setup.buffer }
  proved require is_countable(setup.assets)
  claim result.setup == setup
  claim result.outcomes.size == drives.size
    and every at, drive in drives { result.outcomes[at] == result.setup.run_on(drive) }

  outcomes = drives.map(drive => setup.run_on(drive))
  Results { setup, outcomes }
}
