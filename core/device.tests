test "a condition holds for the values that it names, or for all the others" {
  var device = Device.new()
  topology = device.add("topology", max: 3)
  values: List<u64> = [0, 1, 2, 3]
  expect values.filter(value => topology.equals(2).holds_for(value)) == [2]
  expect values.filter(value => topology.is_one_of([3, 1, 3]).holds_for(value)) == [1, 3]
  expect values.filter(value => topology.is_none_of([3, 1]).holds_for(value)) == [0, 2]
  expect values.all(value => not topology.is_one_of([]).holds_for(value))
  expect values.all(value => topology.is_none_of([]).holds_for(value))
}

test "an initial value has to be in range" {
  var device = Device.new()
  expect device.add("cull", max: 2, initial: 3) fails OutOfRange { name: "cull", value: 3, max: 2 }
  expect device.add("cull", max: 2, initial: 2).index == 0
}

test "a condition's values have to be in its controller's range" {
  var device = Device.new()
  blend = device.add("blend", max: 1)
  expect device.add("factor", max: 9, off_when: [
    blend.equals(0),
    blend.is_none_of([1, 2]),
  ]) fails OutOfRange { name: "blend", value: 2, max: 1 }
  expect device.add("factor", max: 9, off_when: [blend.equals(1)]).index == 1
}
