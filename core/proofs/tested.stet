// Why flipping the switches that differ between two answers is as good as testing them all.

part of state

// Each switch is as its condition was for the value that was last tested, if any has been.
spec fn are_tested(planned: Layout, tested: [Tested], is_holding: [Bool]) -> Bool {
  opaque

  tested.size == planned.answers.size
    and (every setting, last in tested {
      last.answer == if last.value is some(value) { planned.answers[setting].get(value) } else { 0 }
    })
    and every at, switch in planned.switches {
      tested.get(switch.condition.controller) is some(last)
        and is_holding.get(at) == (last.value is some(value) and switch.condition.holds_for(value))
    }
}

spec fn State.says(self, answer: u64, span: Span, at: Int) -> Bool? {
  answers.says(@layout.forks, answer, span.size(), at - span.start)
}

spec fn State.is_answer(self, answer: u64, span: Span) -> Bool {
  every at in span.start..span.end { @says(answer, span, at) is not none }
}

// These switches are holding just where the answer says.
spec fn State.follows_answer(self, answer: u64, span: Span) -> Bool {
  span.end <= @is_holding.size
    and every at in span.start..span.end { @says(answer, span, at) == @is_holding[at] }
}

// The switches follow the new answer, except in the part of the difference that's left.
spec fn State.has_only_left(self, left: Difference, whole: Difference) -> Bool {
  whole.span.start <= left.span.start
    and left.span.end <= whole.span.end
    and left.has_answers(@layout.forks)
    and @follows_answer(left.from, left.span)
    and every at in whole.span.start..whole.span.end {
      @says(whole.to, whole.span, at)
        == if left.span.has(at) { @says(left.to, left.span, at) } else { @is_holding.get(at) }
    }
}

// Some of these switches have flipped, and the settings that they reach have been noted.
spec fn State.has_flipped(self, before: State, span: Span, setting: Int) -> Bool {
  identical(@layout, before.layout)
    and @tracks_changes_from(before)
    and @stores_same_as(before)
    and @is_counting()
    and @slots == before.slots
    and @cursors == before.cursors
    and @tested == before.tested
    and @notes_stale_from(before)
    and @stale.adds_only_after(before.stale, setting)
    and every at, holds in @is_holding { span.has(at) or before.is_holding.get(at) == holds }
}

// This setting's switches are as they should be for this value, and the others are as they were.
spec fn State.has_tested(self, setting: Int, value: u64, before: State) -> Bool {
  every at, switch in @layout.switches {
    @is_holding.get(at)
      == if switch.condition.controller == setting {
        switch.condition.holds_for(value)
      } else {
        before.is_holding.get(at)
      }
  }
}

proof fn starts_untested(state: State) {
  require state.is_holding.size == state.layout.switches.size
  require every holds in state.is_holding { not holds }
  require state.tested.size == state.slots.size
  require every last in state.tested { last.value is none and last.answer == 0 }

  claim are_tested(state.layout, state.tested, state.is_holding)
}

proof fn is_tested_already(state: State, setting: Int) {
  require state.is_tracking(), 0 <= setting < state.slots.size, setting < state.tested.size

  spec span = state.layout.reactions[setting].switches

  require span.is_empty() or state.tested[setting].value == state.visible(setting)

  claim every at in span.start..span.end { state.is_current(at) }

  claim state.has_tested(setting, state.visible(setting), state)
}

proof fn starts_test(state: State, setting: Int, value: u64) {
  require state.is_tracking(), 0 <= setting < state.slots.size, setting < state.tested.size

  spec span = state.layout.reactions[setting].switches
  spec last = state.tested[setting]

  require not span.is_empty()

  claim state.layout.has_switches(setting, span) and state.follows_answer(last.answer, span)
  claim state.is_answer(state.layout.answers[setting].get(value), span)

  layout.reaches_later(state.layout, setting, span.end - 1)
  prove every at in span.start..span.end {
    state.says(last.answer, span, at) == state.is_holding[at]
      and state.says(state.layout.answers[setting].get(value), span, at) is not none
  } by {
    layout.reads_answer(state.layout, setting, value, at)
    layout.reads_answer(state.layout, setting, last.value else 0, at)
    answers.zero_says_no(state.layout.forks, span.size(), at - span.start)
  }
}

proof fn ends_test(before: State, after: State, setting: Int, value: u64) {
  require before.is_tracking(), 0 <= setting < before.slots.size, setting < before.tested.size
  require identical(after.layout, before.layout), after.is_holding.size == before.is_holding.size

  spec span = before.layout.reactions[setting].switches
  spec answer = before.layout.answers[setting].get(value)

  require after.follows_answer(answer, span)
  require every at, holds in after.is_holding { span.has(at) or before.is_holding.get(at) == holds }
  require after.tested == before.tested.with_item_at(setting, Tested { value, answer })

  claim are_tested(after.layout, after.tested, after.is_holding)
  claim every at, switch in after.layout.switches {
    span.has(at) == (switch.condition.controller == setting)
      and (not span.has(at) or after.is_holding[at] == switch.condition.holds_for(value))
  }

  prove every at, switch in after.layout.switches {
    span.has(at) == (switch.condition.controller == setting)
      and (not span.has(at) or after.is_holding[at] == switch.condition.holds_for(value))
  } by {
    if span.has(at) { layout.reads_answer(before.layout, setting, value, at) }
  }
}
