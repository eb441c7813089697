// A head start that no order can beat, so long as it keeps the dependencies.
import ./assets { Asset }
import ./ticks { Drive, Ticks, read_time }
import ./units { Milliseconds }

// How long an asset keeps each stage busy, and when in play it's due.
data Job { read: Ticks, unpack: Ticks, deadline: Ticks }

pub fn in_ms(assets: [Asset], deadlines: [Milliseconds], drive: Drive) -> i128 {
  require deadlines.size == assets.size

  var jobs = List.filled_by(assets.size, at => Job {
    read: read_time(assets[at].size),
    unpack: drive.ticks(assets[at].unpack),
    deadline: drive.ticks(deadlines[at]),
  })

  jobs.sort_by(job => job.deadline)
  drive.ms_rounded_up(worst_overrun(jobs))
}

// Returns the most that the work due by any deadline has to run past it. The jobs are in order of
// deadline.
fn worst_overrun(jobs: [Job]) -> Ticks {
  first = jobs.first() else return 0
  var all_reads: Ticks = 0, shortest_read = first.read
  var all_unpacking: Ticks = 0, shortest_unpacking = first.unpack
  var worst: Ticks = 0
  for at, job in jobs {
    all_reads += job.read
    all_unpacking += job.unpack
    shortest_read = min(shortest_read, job.read)
    shortest_unpacking = min(shortest_unpacking, job.unpack)

    // A deadline only counts once all that share it are in.
    if jobs.get(at + 1)?.deadline == job.deadline { continue }
    work = max(all_reads + shortest_unpacking, shortest_read + all_unpacking)
    worst = max(worst, work - job.deadline)
  }

  worst
}
