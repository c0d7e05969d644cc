import sim
import tasks { StopReport }

test "a sample is found by its index, and before the first there's silence" {
  var history = History.new(-1, 3)
  history.push(10)
  history.push(11)
  history.trim()
  expect [-9, -1, 0, 1].map(index => history.sample(index)) == [-1, -1, 10, 11]
}

test "it keeps the newest samples, in at most twice their room" {
  capacity = each(0, 1, 2, 7)
  var history = History.new(-1, capacity)
  for n in 0..50 {
    history.push(n)
    history.trim()
    expect history.kept() == min(n + 1, capacity) and history.buffer.size <= 2 * capacity
    for index in history.discarded..history.pushed { expect history.sample(index) == index }
  }
}

test "growing doesn't bring back what was discarded" {
  var history = History.new(0, 2)
  for n in 0..3 { history.push(n) }
  history.trim()
  history.grow_to(10)
  expect history.kept() == 2
  history.push(3)
  history.trim()
  expect history.kept() == 3
}

test "asking for a future or a discarded sample panics, even one that's still in the buffer" {
  var history = History.new(-1, 2)
  history.extend([10, 11, 12])
  history.trim()
  expect history.buffer.size == 3
  index = each(-1, 0, 3)
  sim.allow_panics(2)
  expect tasks.isolated(() => history.sample(index)) fails StopReport { reason: :panic, .. }
  expect tasks.isolated(
    () => history.with_samples(index, index + 1, near => near.size)
  ) fails StopReport { reason: :panic, .. }
}
