// Why no order that keeps the dependencies has a head start below the floor.
part of floor

proof fn first_are_due(jobs: [Job], count: Int, due: Int) {
  require 0 <= count <= jobs.size
  require every at, job in jobs { (job.deadline <= due) == (at < count) }
  claim reads_due(jobs, due) == jobs[..count].sum(job => job.read)
  claim unpacking_due(jobs, due) == jobs[..count].sum(job => job.unpack)
}

proof fn order_is_ignored(jobs: [Job], others: [Job], head_start: Int) {
  require is_permutation(jobs, others)
  claim if leaves_time(jobs, head_start) { leaves_time(others, head_start) }
}

spec fn is_run_of(passages: [Passage], jobs: [Job]) -> Bool {
  pipeline.is_orderly(passages) and passages.size == jobs.size and every at, job in jobs {
    passages[at].read_end == passages[at].read_start + job.read
      and passages[at].delivered == passages[at].unpack_start + job.unpack
  }
}

// Each stage does one job at a time, and no unpacking starts until its own read has ended.
proof fn stages_take_time(passages: [Passage], jobs: [Job], due: Int, count: Int) {
  require is_run_of(passages, jobs), 0 <= count <= jobs.size

  spec last = passages.get(count - 1) else pipeline.idle
  claim reads_due(jobs[..count], due) <= last.read_end
  claim (unpacking_due(jobs[..count], due) == 0
      and every at in 0..count { jobs[at].deadline > due })
    or any at in 0..count {
      jobs[at].deadline <= due
        and jobs[at].read + unpacking_due(jobs[..count], due) <= last.delivered
    }

  if count > 0 { stages_take_time(passages, jobs, due, count - 1) }
}

// Whichever of the jobs that are due comes last, all their work is done when it's delivered.
proof fn delivered_is_finished(passages: [Passage], jobs: [Job], due: Int, time: Int, count: Int) {
  require is_run_of(passages, jobs), 0 <= count <= jobs.size
  require every at, job in jobs {
    if job.deadline <= due { passages[at].delivered <= time }
  }

  claim (every at in 0..count { jobs[at].deadline > due }) or could_finish(jobs[..count], due, time)

  if count > 0 { delivered_is_finished(passages, jobs, due, time, count - 1) }
  stages_take_time(passages, jobs, due, count)
}

proof fn meeting_deadlines_leaves_time(passages: [Passage], jobs: [Job], head_start: Int) {
  require is_run_of(passages, jobs)
  require every at, job in jobs { passages[at].delivered <= job.deadline + head_start }
  claim leaves_time(jobs, head_start)

  prove every job in jobs { could_finish(jobs, job.deadline, job.deadline + head_start) } by {
    delivered_is_finished(passages, jobs, job.deadline, job.deadline + head_start, jobs.size)
  }
}

proof fn deliveries_are_in_order(passages: [Passage], earlier: Int, later: Int) {
  require pipeline.is_orderly(passages), 0 <= earlier <= later < passages.size
  claim passages[earlier].delivered <= passages[later].delivered

  if earlier < later { deliveries_are_in_order(passages, earlier, later - 1) }
}

// An asset arrives before all that depend on it. So if every need is met, so is every deadline.
proof fn meeting_needs_meets_deadlines(
  list: [Asset],
  links: [Links],
  due: [Milliseconds],
  order: [Int],
  passages: [Passage],
  drive: Drive,
  head_start: Int,
  place: Int,
) {
  require is_allowed(order, links), pipeline.is_orderly(passages)
  require list.size == links.size,
    due.size == list.size,
    order.size == list.size,
    passages.size == list.size
  require every row in order { 0 <= row < list.size }, 0 <= place < order.size
  require every row in 0..list.size { has_reason(list, links, due, row) }
  require every at, row in order {
    passages[at].delivered <= list[row].needed.units * drive.speed + head_start
  }

  decreases order.size - place
  claim passages[place].delivered <= due[order[place]].units * drive.speed + head_start

  // The deadline is its own need, or else the deadline of an asset that comes later in the order.
  prove has_reason(list, links, due, order[place])
  prove every later in place + 1..order.size {
    passages[place].delivered <= due[order[later]].units * drive.speed + head_start
  } by {
    meeting_needs_meets_deadlines(list, links, due, order, passages, drive, head_start, later)
    deliveries_are_in_order(passages, place, later)
  }
}

spec fn in_order(jobs: [Job], order: [Int]) -> [Job] {
  order.map(row => jobs.get(row) else Job { read: 0, unpack: 0, deadline: 0 })
}

proof fn no_job_is_lost(jobs: [Job], order: [Int]) {
  require is_permutation(order, range_list(0, jobs.size))
  claim is_permutation(in_order(jobs, order), jobs)

  prove in_order(jobs, range_list(0, jobs.size)) == jobs
}

// `other` has the list's assets in any order that's allowed, and any buffer that can hold them.
pub proof fn no_order_beats_it(
  list: [Asset],
  links: [Links],
  order: [Int],
  other: Setup,
  drive: Drive,
) {
  require links.size == list.size, is_allowed(order, links), other.assets.size == order.size
  require every at, row in order { list.get(row) == other.assets[at] }
  require is_countable(other.assets), every asset in other.assets { asset.size <= other.buffer }
  claim if other.run_on(drive) returns outcome {
    outcome.head_start_ms >= in_ms(list, dependencies.deadlines(list, links), drive)
  }

  if dependencies.deadlines(list, links) returns due
      and jobs_for(list, due, drive) returns jobs
      and pipeline.run(other.assets, drive, other.buffer) returns passages
      and other.run_on(drive) returns outcome {
    head_start = outcome.head_start_ms * drive.speed * 1_000_000
    prove order.size == list.size and every row in order { 0 <= row < list.size }
    prove every at, row in order {
      passages[at].delivered <= due[row].units * drive.speed + head_start
    } by {
      meeting_needs_meets_deadlines(list, links, due, order, passages, drive, head_start, at)
    }

    meeting_deadlines_leaves_time(passages, in_order(jobs, order), head_start)
    no_job_is_lost(jobs, order)
    order_is_ignored(in_order(jobs, order), jobs, head_start)
  }
}
