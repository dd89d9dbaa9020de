test "the two ways that are timed give the same numbers" {
  plans = workload.hundred_settings()
  expect plans.size == 100
  frame = workload.frame(plans, draws: 500)
  var fast = Fast.new(plans), plain = Rehashing.new(plans)
  for _ in 0..3 { expect fast.play(frame) == plain.play(frame) }
  expect fast.interner.hits.by_transition > fast.interner.hits.by_probe
}
