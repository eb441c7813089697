import ./dependencies
import ./model
import ./outcome { Setup }
import ./samples { LinkedTrial, listed, slow_drive }

fn floor_of(rows: Str, drive: Drive = slow_drive) -> i128 {
  list = listed(rows)
  in_ms(list, list.map(asset => asset.needed), drive)
}

test "either stage can set the floor, at any deadline" {
  expect floor_of("a,10,3,5 b,20,2,5") == 30 + 2 - 5
  expect floor_of("a,3,10,5 b,2,20,5") == 2 + 30 - 5
  expect floor_of("late,1,1,900 middle,50,4,20 early,10,5,0") == 60 + 4 - 20
}

test "the floor is rounded up, and is at least zero" {
  expect floor_of("a,10,5.000001,15") == 1
  expect floor_of("a,1,0,0 b,1,0,0 c,1,0,0", Drive { speed: 3000 }) == 1
  expect floor_of("a,10,5,{each(15, 900)}") == 0
}

test "assets with the same deadline are only taken together" {
  expect floor_of(each("a,10,10,0 b,0,0,0", "b,0,0,0 a,10,10,0")) == 10
}

fn floor_for(linked: LinkedTrial) -> i128 {
  list = assets.parse(linked.csv())
  deadlines = dependencies.deadlines(list, dependencies.parse(linked.csv()))
  expect deadlines.map(deadline => deadline.units) == model.deadlines(linked)
  in_ms(list, deadlines, Drive { speed: linked.trial.speed })
}

test "the deadlines and the floor match an exact model" (seed: u64) {
  linked = samples.varied(seed).with_links(seed)
  expect "{floor_for(linked)} ms" == model.floor(linked)
}

test "the deadlines and the floor match an exact model, with every number at a limit" {
  linked = samples.each_extreme().with_links(each(0, 1, 2))
  expect "{floor_for(linked)} ms" == model.floor(linked)
}

// Returns every order of the first `count` rows that keeps their dependencies.
fn allowed_orders(linked: LinkedTrial, count: Int) -> List<List<Int>> {
  if count == 0 { return [[]] }
  last = count - 1
  var orders = List<List<Int>>()
  for order in allowed_orders(linked, last) {
    for place in 0..=order.size {
      if order[place..].any(row => linked.depends(last, row)) { continue }
      orders.push(order[..place] + [last] + order[place..])
    }
  }

  orders
}

test "none of a short list's orders beats the floor" (seed: u64) {
  var trial = samples.varied(seed)
  trial.rows.truncate(5)
  linked = trial.with_links(seed)
  list = assets.parse(linked.csv())
  floor_ms = floor_for(linked)
  for order in allowed_orders(linked, list.size) {
    setup = Setup { assets: order.map(row => list[row]), buffer: Int.max_value() }
    expect setup.run_on(Drive { speed: trial.speed }).head_start_ms >= floor_ms
  }
}
