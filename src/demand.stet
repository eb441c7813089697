// What play asks for as time goes on, if it never pauses, and how much of that hasn't arrived.
import ./playback { Delivery }
import ./ticks { Ticks }

// This holds from `at` until the next step. There's a shortfall while any asset is missing.
// Comparing totals wouldn't do, since bytes that came early can't stand in for those that are late.
pub data Step { at: Ticks, needed_bytes: Int, missing_bytes: Int, missing_assets: Int }

// Returns the steps in order. The first is at the start of loading, and nothing is missing in the
// last.
pub fn steps(deliveries: [Delivery], play_start: Ticks) -> List<Step> {
  var found = List<Step>()
  var step = Step { at: 0, needed_bytes: 0, missing_bytes: 0, missing_assets: 0 }
  for event in events(deliveries, play_start) {
    if event.at > step.at { found.push(step) }
    step.at = event.at
    match event.kind {
      :needed => step.needed_bytes += event.size
      :missed => {
        step.missing_bytes += event.size
        step.missing_assets += 1
      }
      :arrived_late => {
        step.missing_bytes -= event.size
        step.missing_assets -= 1
      }
    }
  }

  found.push(step)
  found
}

type Kind = needed | missed | arrived_late
data Event { at: Ticks, kind: Kind, size: Int }

fn events(deliveries: [Delivery], play_start: Ticks) -> List<Event> {
  var found = List<Event>()
  for delivery in deliveries {
    due = play_start + delivery.needed
    size = delivery.size
    found.push(Event { at: due, kind: :needed, size })
    if delivery.lateness(play_start) > 0 {
      found.push(Event { at: due, kind: :missed, size })
      found.push(Event { at: delivery.delivered, kind: :arrived_late, size })
    }
  }

  found.sort_by(event => event.at)
  found
}
