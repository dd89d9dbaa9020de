// Follows a change through the switches, which are the conditions that no mask table covers.

part of state

// A setting's effective value when its switches were last tested, and its answer for that value.
type Tested { value: u64? = none, answer: u64 = answers.none_holds }

// Tests the switches that a change to this setting may have affected.
fn State.follow_switches(edit self, setting: Size) {
  proved require @is_tracking()

  claim @tracks_changes_from(old self) and @stores_same_as(old self)
  claim @is_tracking() and @slots == old @slots
  claim if (old self).is_settled_except(setting) { @is_settled() }

  @stale.add_all(@layout.reactions[setting].followers)
  @test_switches(setting)
  @settle()
}

// Tests the switches of the stale settings, and of those that they affect in turn. A setting can
// only affect later ones, so taking them in order tests each just once.
inline fn State.settle(edit self) {
  proved require @is_tracking()

  claim @tracks_changes_from(old self) and @stores_same_as(old self)
  claim @is_tracking() and @slots == old @slots
  claim if (old self).is_noted_outside(0, 0) { @is_settled() }
  claim terminates

  spec start = self
  loop {
    invariant identical(@layout, start.layout) and @slots == start.slots and @is_tracking()
    invariant if start.is_noted_outside(0, 0) { @is_noted_outside(0, 0) }

    // Each pass takes one setting out, and puts in only later ones.
    decreases @stale.weight(start.slots.size)

    spec before = @stale
    setting = @stale.pop() else return
    @test_switches(setting)
    proof worklist.gets_lighter(before, @stale, setting, start.slots.size)
  }
}

inline fn State.test_switches(edit self, setting: Size) {
  proved require @is_tracking()

  spec span = (old @layout).reactions[setting].switches

  claim @tracks_changes_from(old self) and @stores_same_as(old self)
  claim @is_tracking() and @slots == old @slots
  claim if (old self).is_noted_outside(span.start, span.end) { @is_noted_outside(0, 0) }
  claim setting < @slots.size and @stale.adds_only_after(old @stale, setting)
  claim @has_tested(setting, (old self).visible(setting), old self)

  switches = @layout.reactions[setting].switches
  value = @effective_value(setting)
  proof reads_setting(self, setting)
  last = @tested[setting]
  if switches.is_empty() or last.value == value {
    proof is_tested_already(self, setting)
    return
  }

  spec before = self
  answer = @layout.answers[setting].get(value)
  proof starts_test(self, setting, value)

  // Most controllers have one switch, which can be fetched without waiting for the answer.
  if switches.size() == 1 {
    holds = answers.sole_condition_holds(answer)
    proof layout.reaches_later(@layout, setting, switches.start)
    prove @says(last.answer, switches, switches.start) == @is_holding[switches.start]
    prove @says(answer, switches, switches.start) == holds
    if holds != answers.sole_condition_holds(last.answer) { @flip(switches.start, holds) }
  } else {
    difference = Difference { span: switches, from: last.answer, to: answer }
    @flip_differences(difference, proof_only(setting))
  }

  prove @has_flipped(before, switches, setting) and @follows_answer(answer, switches)
  @tested[setting] = Tested { value, answer }
  proof ends_test(before, self, setting, value)
}

// Flips those of a setting's switches that differ between two answers, and looks at no others.
fn State.flip_differences(edit self, difference: Difference, setting: ProofOnly<Int>) {
  spec span = difference.span

  proved require @is_counting() and @layout.has_switches(setting, span)
  proved require difference.has_answers(@layout.forks) and @follows_answer(difference.from, span)
  decreases difference.span.size()

  claim @has_flipped(old self, span, setting) and @follows_answer(difference.to, span)

  spec start = self
  var left = difference

  // Usually just one half differs, and going into it in a loop is quicker than a call.
  while left.halves(@layout.forks) is some((low, high)) {
    invariant @has_flipped(start, span, setting) and @has_only_left(left, difference)
    decreases left.span.size()

    if high.is_empty() {
      left = copy low
    } else {
      if not low.is_empty() { @flip_differences(low, setting) }
      left = copy high
    }
  }

  while not left.is_empty() {
    invariant @has_flipped(start, span, setting) and @has_only_left(left, difference)
    invariant left.is_in_bits()
    decreases left.weight()

    (at, holds) = left.pop(proof_only(@layout.forks))
    proof layout.reaches_later(@layout, setting, at)
    @flip(at, holds)
  }
}

// Notes that a switch's condition has begun or ceased to hold.
inline fn State.flip(edit self, at: Size, holds: Bool) {
  proved require @is_counting() and at < @layout.switches.size and holds != @is_holding[at]

  claim @tracks_changes_from(old self) and @stores_same_as(old self)
  claim @is_counting() and @slots == old @slots and @cursors == old @cursors
  claim @tested == old @tested
  claim @is_holding == (old @is_holding).with_item_at(at, holds)
  claim @has_counted(old self, @layout.switches[at].groups, if holds { 1 } else { -1 })
  claim @notes_stale_from(old self)
  claim if @layout.leads_on(at) {
    @stale.adds_only_after(old @stale, @layout.switches[at].condition.controller)
  }

  spec before = self
  change = if holds { 1 } else { -1 }
  @is_holding = proof_only(@is_holding.with_item_at(at, holds))
  for member in 0..@layout.switches[at].groups.size {
    @count_blocker(@layout.switches[at].groups[member], change)
  }

  proof keeps_counts(before, self, at, holds)
}

fn State.count_blocker(edit self, index: Size, change: Int) {
  proved require @gates().agree()

  claim @tracks_changes_from(old self) and @stores_same_as(old self)
  claim @slots == old @slots and @cursors == old @cursors and @is_holding == old @is_holding
  claim @tested == old @tested
  claim @gates().agree() and @has_counted(old self, [index], change)
  claim @notes_stale_from(old self)
  claim every setting: Size {
    if @stale.has(setting) {
      (old @stale).has(setting) or @layout.groups[index].followers.has(setting)
    }
  }

  spec before = @gates()
  was_off = @blockers[index] > 0
  @blockers[index] += change
  if was_off == (@blockers[index] > 0) { return }

  word = @layout.groups[index].word
  cell = @effective.cells[word]
  @put_and_note(word, cell.stored, cell.enabled ^ @layout.groups[index].mask)
  proof toggles_group(before, @gates(), index)
  @stale.add_all(@layout.groups[index].followers)
}
