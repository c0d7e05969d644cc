import sim
import tasks { StopReport }

test "a sample is found by its index, and before the first there's silence" {
  var store = Store.new(-1, 3)
  store.push(10)
  store.push(11)
  store.trim()
  expect [-9, -1, 0, 1].map(index => store.sample(index)) == [-1, -1, 10, 11]
}

test "it keeps the newest samples, in at most twice their room" {
  history = each(0, 1, 2, 7)
  var store = Store.new(-1, history)
  for n in 0..50 {
    store.push(n)
    store.trim()
    expect store.kept() == min(n + 1, history) and store.buffer.samples.size <= 2 * history
    for index in store.discarded..store.pushed { expect store.sample(index) == index }
  }
}

test "growing doesn't bring back what was discarded" {
  var store = Store.new(0, 2)
  for n in 0..3 { store.push(n) }
  store.trim()
  store.grow_to(10)
  expect store.kept() == 2
  store.push(3)
  store.trim()
  expect store.kept() == 3
}

test "asking for a future or a discarded sample panics, even one that's still in the buffer" {
  var store = Store.new(-1, 2)
  store.extend([10, 11, 12])
  store.trim()
  expect store.buffer.samples.size == 3
  index = each(-1, 0, 3)
  sim.allow_panics(2)
  expect tasks.isolated(() => store.sample(index)) fails StopReport { reason: :panic, .. }
  expect tasks.isolated(
    () => store.with_samples(index, index + 1, near => near.size)
  ) fails StopReport { reason: :panic, .. }
}
