// What follows from the rule for conditions, whatever code keeps to it.

part of device

internal proof fn effective_fits(device: Device, values: [u64]) {
  claim device.gives(values, device.effective(values))

  first_effective_fit(device, values, device.settings.size)
}

proof fn first_effective_fit(device: Device, values: [u64], count: Int) {
  require 0 <= count <= device.settings.size

  spec effective = device.first_effective(values, count)

  claim effective.size == count
  claim every setting, value in effective {
    value == if device.is_off(setting, effective) { 0 } else { values.get(setting) else 0 }
  }

  if count == 0 { return }
  first_effective_fit(device, values, count - 1)
}

internal proof fn only_one_fits(device: Device, values: [u64], effective: [u64]) {
  require device.gives(values, effective)

  claim effective == device.effective(values)

  effective_fits(device, values)
  agree_up_to(device, values, effective, device.effective(values), effective.size)
}

proof fn agree_up_to(device: Device, values: [u64], left: [u64], right: [u64], count: Int) {
  require device.gives(values, left), device.gives(values, right), 0 <= count <= left.size

  claim every at in 0..count { left[at] == right[at] }

  if count == 0 { return }
  agree_up_to(device, values, left, right, count - 1)
}

// A setting that's off can be given any value, and no effective value changes.
internal proof fn ignores_disabled(device: Device, values: [u64], setting: Int, value: u64) {
  require 0 <= setting < values.size, device.is_off(setting, device.effective(values))

  claim device.effective(values.with_item_at(setting, value)) == device.effective(values)

  effective_fits(device, values)
  only_one_fits(device, values.with_item_at(setting, value), device.effective(values))
}

// Every condition in the device is in the set for its controller.
internal spec fn Device.is_listed_in(self, conditions: [Set<Condition>]) -> Bool {
  conditions.size == @settings.size and every setting in @settings {
    every condition in setting.off_when {
      conditions.get(condition.controller) is some(listed) and listed.has(condition)
    }
  }
}

// All of a setting's controllers are among these.
internal spec fn Device.reads_only(self, setting: Int, inputs: [Size]) -> Bool {
  0 <= setting < @settings.size
    and every condition in @settings[setting].off_when { inputs.has(condition.controller) }
}

// Nothing else has a say in whether these settings are off.
internal spec fn Device.is_closed(self, inputs: [Size]) -> Bool {
  every input in inputs { @reads_only(input, inputs) }
}

// Whether a setting is off depends only on the kinds of the values above it.
internal proof fn depends_on_kinds(
  device: Device,
  conditions: [Set<Condition>],
  inputs: [Size],
  left: [u64],
  right: [u64],
  setting: Int,
) {
  require device.is_listed_in(conditions), device.is_closed(inputs)
  require device.reads_only(setting, inputs)
  require every input in inputs {
    are_alike(conditions[input], left.get(input) else 0, right.get(input) else 0)
  }

  decreases setting

  claim device.is_off(setting, device.effective(left))
    == device.is_off(setting, device.effective(right))

  effective_fits(device, left)
  prove every condition in device.settings[setting].off_when {
    condition.holds_for(device.effective(left)[condition.controller])
      == condition.holds_for(device.effective(right)[condition.controller])
  } by {
    depends_on_kinds(device, conditions, inputs, left, right, condition.controller)
  }
}

// No condition is about any other setting.
internal spec fn Device.is_controlled_by(self, controllers: [Size]) -> Bool {
  every setting in 0..@settings.size { @reads_only(setting, controllers) }
}

// The setting has its value in the target, unless it's off there.
internal spec fn Device.is_ready(self, setting: Int, values: [u64], target: [u64]) -> Bool {
  @is_off(setting, target) or values.get(setting) == target.get(setting)
}

// Once the controllers before a setting are ready, it's on or off as it is in the target.
internal proof fn follows_controllers(
  device: Device,
  controllers: [Size],
  values: [u64],
  target: [u64],
  setting: Int,
) {
  require device.is_controlled_by(controllers), device.can_have(target)
  require 0 <= setting < device.settings.size
  require every controller in controllers {
    controller >= setting or device.is_ready(controller, values, target)
  }

  decreases setting

  claim device.is_off(setting, device.effective(values)) == device.is_off(setting, target)

  effective_fits(device, values)
  prove every condition in device.settings[setting].off_when {
    device.effective(values)[condition.controller] == target[condition.controller]
  } by {
    follows_controllers(device, controllers, values, target, condition.controller)
  }
}
