import sim
import tasks

fn compare_with_100(times: [Int]) {
  var left = copy times
  compare("it", max_slowdown: 2, turns: times.size, usual: () => 100, other: () => {
    left.pop() else panic("there's a time for each turn")
  })
}

test "a comparison panics only if every turn is too slow" {
  compare_with_100([900, 199, 900])
  sim.allow_panics(1)
  expect tasks.isolated(() => compare_with_100([900, 200, 900])) fails tasks.StopReport { .. }
}
