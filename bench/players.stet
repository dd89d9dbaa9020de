// Two ways to number a frame's draws: with the package, and as a driver would without it.
import gfxstate { Interner, Setting }
import /support/plans { Plan, describe }
import ./workload { Change }

pub data Fast { interner: Interner, settings: List<Setting> }

pub fn Fast.new(plans: [Plan], transition_slots: Size = 32_768) -> Fast {
  (device, settings) = describe(plans, _ => workload.initial)
  Fast { interner: Interner.new(device, transition_slots), settings }
}

pub fn Fast.play(edit self, frame: [Change]) -> List<u32> {
  var numbers = List<u32>()
  for change in frame {
    @interner.set(@settings[change.setting], change.value)
    if change.is_drawn { numbers.push(@interner.intern().number) }
  }

  numbers
}

// Works out every effective value before each draw, and looks them up in a Map.
pub type Rehashing { needs: List<Int?>, values: List<u32>, seen: Map<List<u32>, u32> }

// In the workload, a setting has at most one rule, which is that its controller mustn't be 0.
pub fn Rehashing.new(plans: [Plan]) -> Rehashing {
  Rehashing {
    needs: plans.map(plan => plan.rules.first()?.controller),
    values: List.filled(plans.size, u32(workload.initial)),
    seen: Map(),
  }
}

pub fn Rehashing.play(edit self, frame: [Change]) -> List<u32> {
  var numbers = List<u32>(), effective = List.filled(@needs.size, u32(0))
  for change in frame {
    @values[change.setting] = u32(change.value)
    if not change.is_drawn { continue }
    for index, needs in @needs {
      is_off = needs is some(needed) and effective[needed] == 0
      effective[index] = if is_off { 0 } else { @values[index] }
    }

    numbers.push(@seen.get_or_insert(effective[..], u32(@seen.size)))
  }

  numbers
}
