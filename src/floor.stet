// A head start that no order can beat, so long as it keeps the dependencies.
part proofs/floor

import ./assets { Asset, is_countable }
import ./dependencies { Links, depends, has_reason, is_allowed }
import ./outcome { Setup }
import ./pipeline { Passage }
import ./ticks { Drive, Ticks, read_time }
import ./units { Milliseconds }

// How long an asset keeps each stage busy, and when in play it's due.
data Job { read: Ticks, unpack: Ticks, deadline: Ticks }

spec fn reads_due(jobs: [Job], due: Int) -> Int {
  jobs.sum(job => if job.deadline <= due { job.read } else { 0 })
}

spec fn unpacking_due(jobs: [Job], due: Int) -> Int {
  jobs.sum(job => if job.deadline <= due { job.unpack } else { 0 })
}

// For the jobs that are due by then, `time` is enough for all the reads and one unpacking, and also
// for one read and all the unpacking.
spec fn could_finish(jobs: [Job], due: Int, time: Int) -> Bool {
  (any job in jobs {
    job.deadline <= due and reads_due(jobs, due) + job.unpack <= time
  })
    and (any job in jobs {
      job.deadline <= due and job.read + unpacking_due(jobs, due) <= time
    })
}

spec fn leaves_time(jobs: [Job], head_start: Int) -> Bool {
  every job in jobs { could_finish(jobs, job.deadline, job.deadline + head_start) }
}

pub fn in_ms(assets: [Asset], deadlines: [Milliseconds], drive: Drive) -> i128 {
  claim result >= 0
  claim leaves_time(jobs_for(assets, deadlines, drive), result * drive.speed * 1_000_000)
  claim result == 0
    or not leaves_time(jobs_for(assets, deadlines, drive), (result - 1) * drive.speed * 1_000_000)

  var jobs = jobs_for(assets, deadlines, drive)
  spec unsorted = jobs
  jobs.sort_by(job => job.deadline)
  floor_ms = drive.ms_rounded_up(worst_overrun(jobs))
  proof order_is_ignored(jobs, unsorted, floor_ms * drive.speed * 1_000_000)
  proof order_is_ignored(unsorted, jobs, (floor_ms - 1) * drive.speed * 1_000_000)
  floor_ms
}

fn jobs_for(assets: [Asset], deadlines: [Milliseconds], drive: Drive) -> List<Job> {
  require deadlines.size == assets.size

  List.filled_by(assets.size, at => Job {
    read: read_time(assets[at].size),
    unpack: drive.ticks(assets[at].unpack),
    deadline: drive.ticks(deadlines[at]),
  })
}

// Returns the most that the work due by any deadline has to run past it.
fn worst_overrun(jobs: [Job]) -> Ticks {
  proved require jobs.sorted((one, other) => one.deadline < other.deadline)
  claim result >= 0 and leaves_time(jobs, result)
  claim result == 0 or not leaves_time(jobs, result - 1)

  first = jobs.first() else return 0
  var all_reads: Ticks = 0, shortest_read = first.read
  var all_unpacking: Ticks = 0, shortest_unpacking = first.unpack
  var worst: Ticks = 0
  for at, job in jobs {
    invariant all_reads == jobs[..at].sum(one => one.read)
    invariant all_unpacking == jobs[..at].sum(one => one.unpack)
    invariant every done in 0..at {
      shortest_read <= jobs[done].read and shortest_unpacking <= jobs[done].unpack
    }

    invariant any done in 0..max(at, 1) { shortest_read == jobs[done].read }
    invariant any done in 0..max(at, 1) { shortest_unpacking == jobs[done].unpack }
    invariant every done in 0..at {
      due = jobs[done].deadline
      (at < jobs.size and jobs[at].deadline == due) or could_finish(jobs, due, due + worst)
    }

    all_reads += job.read
    all_unpacking += job.unpack
    shortest_read = min(shortest_read, job.read)
    shortest_unpacking = min(shortest_unpacking, job.unpack)

    // A deadline only counts once all that share it are in.
    if jobs.get(at + 1)?.deadline == job.deadline { continue }
    work = max(all_reads + shortest_unpacking, shortest_read + all_unpacking)
    proof first_are_due(jobs, at + 1, job.deadline)
    worst = max(worst, work - job.deadline)
  }

  worst
}
