import ./gpu { Gpu }

test "a frame has the mix of draws that it's meant to" {
  gpu = Gpu.new()
  expect gpu.plans.size == 100
  var game = Game.new(gpu.maxes(), seed: 1, batches_in_scene: 200), frame = Frame {}
  for _ in 0..2 { game.record_next(edit frame) }
  expect frame.draws.size == 2000
  expect 150 <= frame.draws.count(changes => changes == 0) <= 250
  expect 1550 <= frame.draws.count(changes => 1 <= changes <= 2) <= 1650
  expect frame.draws.count(changes => 10 <= changes <= 30) == 200
  expect frame.changes.all(change => change.value <= gpu.plans[change.setting].max)
}
