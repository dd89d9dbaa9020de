// A toy driver that prepares a pipeline only the first time that it meets a configuration.
import gfxstate { Device, Interner }

fn draw(edit state: Interner, edit pipelines: List<Text>, object: Str) {
  interned = state.intern()

  // A real driver would compile a pipeline here. Numbers count up from 0, so a list can hold them.
  if interned.is_new { pipelines.push("the {object} pipeline") }

  verb = if interned.is_new { "prepares" } else { "reuses" }
  Console.print("{object} {verb} #{interned.number}, {pipelines[interned.number]}")
}

fn main() {
  var device = Device.new()
  shader = device.add("shader", max: 0xffff)
  blend = device.add("blend", max: 1)
  factor = device.add("blend factor", max: 18, initial: 1, off_when: [blend.equals(0)])

  var state = Interner.new(device), pipelines = List<Text>()
  draw(edit state, edit pipelines, "wall")

  state.set(factor, 6)  // Blending is off, so this makes no difference yet.
  draw(edit state, edit pipelines, "floor")

  state.set(blend, 1)
  draw(edit state, edit pipelines, "window")
  Console.print("the blend factor is now {state.effective(factor)}")

  state.set(shader, 7)
  draw(edit state, edit pipelines, "smoke")

  state.set(shader, 0)
  state.set(blend, 0)
  draw(edit state, edit pipelines, "door")

  state.set(blend, 1)
  draw(edit state, edit pipelines, "bottle")
  Console.print("pipelines: {state.size()}, transitions followed: {state.hits.by_transition}")
}
