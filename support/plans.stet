// A device as plain data, which both the package and the models that check it can be given.
// Settings are known here by their positions.
import gfxstate { Device, Setting }

pub data Plan { name: Text = "setting", max: u64, rules: List<Rule> = [] }

// A setting is off while its controller's value is inside the list, or else while it's outside.
pub data Rule { controller: Int, values: List<u64>, is_off_inside: Bool }

pub fn one_of(controller: Int, values: [u64]) -> Rule {
  Rule { controller, values, is_off_inside: true }
}

pub fn none_of(controller: Int, values: [u64]) -> Rule {
  Rule { controller, values, is_off_inside: false }
}

pub fn zero(controller: Int) -> Rule { one_of(controller, [0]) }

// Makes the device, with the initial value that's given for each position.
pub fn describe(plans: [Plan], initial: fn(Int) -> u64) -> (Device, List<Setting>) {
  var device = Device.new(), settings = List<Setting>()
  for at, plan in plans {
    off_when = plan.rules.map(rule => {
      controller = settings[rule.controller]
      if rule.is_off_inside {
        controller.is_one_of(rule.values)
      } else {
        controller.is_none_of(rule.values)
      }
    })

    settings.push(device.add(plan.name, plan.max, initial(at), off_when))
  }

  (device, settings)
}
