// Compiles a device into the flat lists that are read each time that a setting changes.

part proofs/layout

import ./answers { Answers, Fork, Forks }
import ./device { Condition, Device }
import ./field { Field }
import ./mask_tables { Linkage, Guide, MaskTables, Table }
import ./span { Span }

// What has to follow a change to one setting: lookups in the tables that it controls, and then
// tests of its own switches and its followers'. Those are the settings that have switches, and that
// its tables can turn on or off.
pub data Reaction { linkage: Linkage?, switches: Span, followers: List<Size> }

pub fn Reaction.has_tests(self) -> Bool { not (@switches.is_empty() and @followers.is_empty()) }

pub fn Reaction.is_inert(self) -> Bool { @linkage is none and not @has_tests() }

// The settings in one word that have the same conditions, and so go on and off together. Its
// followers are those of them that have switches of their own.
pub data Group { word: Size, mask: u64, followers: List<Size> }

// One distinct condition, and the groups that are off while it holds.
pub data Switch { condition: Condition, groups: List<Size> }

// Tables cover most settings of a small device, and switches cover the rest. No table depends on a
// switch.
pub type Layout {
  pub readonly reactions: List<Reaction>,
  pub readonly controllers: List<Size>,  // The settings whose reactions aren't inert, in order.
  pub readonly tables: List<Table>,
  pub readonly masks: List<u64>,
  pub readonly switches: List<Switch>,
  pub readonly groups: List<Group>,
  pub readonly answers: List<Answers>,  // For each setting, which of its switches hold when.
  pub readonly forks: List<Fork>,

  // What it was made from.
  pub readonly device: ProofOnly<Device>,
  pub readonly fields: ProofOnly<List<Field>>,
  pub readonly guide: ProofOnly<Guide>,
  pub readonly strides: ProofOnly<List<List<u16>>>,
  pub readonly wiring: ProofOnly<Wiring>,
}
  claim @device.is_packed_in(@fields) and @reactions.size == @fields.size
  claim identical(@guide.device, @device) and @guide.fields == @fields
  claim are_controllers(@controllers, @reactions)
  claim @has_right_tables()
  claim @has_right_switches()
  claim are_answers(@answers, @forks, @switches, @reactions.map(reaction => reaction.switches))

// Without tables, every condition becomes a switch.
pub fn Layout.new(device: Device, fields: [Field], has_tables: Bool) -> Layout {
  proved require device.is_packed_in(fields)

  claim identical(result.device, device) and result.fields == fields
  claim has_tables or result.has_no_linkages()

  var tabled = if has_tables {
    MaskTables.new(device, fields, conditions_by_controller(device, _ => true))
  } else {
    MaskTables.empty(device, fields)
  }

  spec made = tabled
  var switches = List<Switch>(), switch_of = Map<Condition, Size>()
  spans = add_switches(edit switches, edit switch_of, device, tabled.ancestors)
  (groups, wiring) = add_groups(edit switches, device, fields, tabled.ancestors, spans, switch_of)
  (found, forks) = answer_switches(switches, spans)
  followers = followers_by_table(tabled.ancestors, spans)

  var reactions = List<Reaction>(), linkages = take tabled.linkages
  reactions.reserve(spans.size)
  for index, span in spans {
    invariant reactions.size == index
    invariant every at, reaction in reactions {
      reaction.switches == spans[at]
        and reaction.followers == followers[at]
        and reaction.linkage == made.linkages.get(at)
    }

    invariant every at in index..spans.size { linkages.get(at) == made.linkages.get(at) }

    reactions.push(Reaction {
      linkage: linkages.swap_remove(index),
      switches: span,
      followers: followers[index],
    })
  }

  Layout {
    controllers: controllers_in(reactions),
    reactions,
    tables: take tabled.tables,
    masks: take tabled.masks,
    switches,
    groups,
    answers: found,
    forks,
    device: proof_only(device),
    fields: proof_only(fields),
    guide: proof_only(made.guide),
    strides: proof_only(made.strides),
    wiring,
  }
}

fn controllers_in(reactions: [Reaction]) -> List<Size> {
  claim are_controllers(result, reactions)

  var controllers = List<Size>()
  for setting, reaction in reactions {
    if not reaction.is_inert() { controllers.push(setting) }
  }

  controllers
}

fn has_table(ancestors: [List<Size>?], setting: Size) -> Bool {
  setting < ancestors.size and ancestors[setting] is not none
}

fn conditions_by_controller(device: Device, is_included: fn(Size) -> Bool) -> List<Set<Condition>> {
  claim result.size == device.settings.size
  claim every index, setting in device.settings {
    every condition in setting.off_when {
      not is_included(index) or result[condition.controller].has(condition)
    }
  }

  claim every controller, listed in result {
    every condition in listed {
      condition.controller == controller and is_used(device, condition)
    }
  }

  var conditions = List.filled(device.settings.size, Set<Condition>())
  for index, setting in device.settings {
    if not is_included(index) { continue }
    for condition in setting.off_when { conditions[condition.controller].add(condition) }
  }

  conditions
}

// Makes a switch for each condition of a setting that has no table. Returns, for each setting, the
// switches that test it.
fn add_switches(
  edit switches: List<Switch>,
  edit switch_of: Map<Condition, Size>,
  device: Device,
  ancestors: [List<Size>?],
) -> List<Span> {
  proved require switches.is_empty() and switch_of.is_empty()

  claim result.size == device.settings.size
  claim are_used(switches, device) and are_spanned(switches, result)
  claim finds_switches(switch_of, switches)
    and every switch in switches { switch.groups.is_empty() }

  var spans = List<Span>()
  for index, conditions in conditions_by_controller(device, at => not has_table(ancestors, at)) {
    invariant spans.size == index

    start = switches.size
    spec earlier = switches
    for condition in conditions {
      invariant earlier.is_prefix_of(switches) and finds_switches(switch_of, switches)
      invariant every at in start..switches.size {
        conditions.has(switches[at].condition) and switches[at].groups.is_empty()
      }

      switch_of[condition] = switches.size
      switches.push(Switch { condition, groups: [] })
    }

    spans.push(Span { start, end: switches.size })
  }

  spans
}

fn answer_switches(switches: [Switch], spans: [Span]) -> (List<Answers>, List<Fork>) {
  claim are_answers(result.0, result.1, switches, spans)

  var forks = Forks.new(), found = List<Answers>()
  for done, span in spans {
    invariant found.size == done and are_answers(found, forks.all, switches, spans[..done])

    spec before = forks.all
    conditions = switches[span.start..span.end].map(switch => switch.condition)
    found.push(forks.answer(conditions))
    prove every at in 0..done {
      answers.are_for(found[at], conditions_in(spans[at], switches), forks.all)
    } by {
      answers.stay_right(found[at], conditions_in(spans[at], switches), before, forks.all)
    }
  }

  (found, forks.all)
}

// For each setting, the settings with switches that a table puts below it.
fn followers_by_table(ancestors: [List<Size>?], spans: [Span]) -> List<List<Size>> {
  claim result.size == spans.size
  claim every setting, span in spans {
    span.is_empty() or every ancestor in ancestors_of(ancestors, setting) {
      ancestor < result.size and result[ancestor].has(setting)
    }
  }

  var followers = List.filled(spans.size, List<Size>())
  for setting, span in spans {
    if not span.is_empty() and ancestors.get(setting) is some(some(above)) {
      for ancestor in above { followers[ancestor].push(setting) }
    }
  }

  followers
}

// Puts each setting that has conditions and no table in a group, and connects that to its switches.
fn add_groups(
  edit switches: [Switch],
  device: Device,
  fields: [Field],
  ancestors: [List<Size>?],
  spans: [Span],
  switch_of: Map<Condition, Size>,
) -> (List<Group>, ProofOnly<Wiring>) {
  proved require device.is_packed_in(fields) and finds_switches(switch_of, switches)
  proved require spans.size == fields.size and every switch in switches { switch.groups.is_empty() }

  claim has_same_tests(switches, old switches) and result.1.group_of.size == fields.size
  claim result.1.is_right(device, fields, ancestors, spans, switches, result.0)

  var groups = List<Group>(), group_at = Map<(Size, List<Size>), Size>()
  spec unwired = switches
  spec var wiring = Wiring { group_of: [], holders: [] }
  for index, setting in device.settings {
    invariant has_same_tests(switches, unwired) and wiring.group_of.size == index
    invariant wiring.is_right(device, fields, ancestors, spans, switches, groups)
    invariant every key, group in group_at {
      group < groups.size and groups[group].word == key.0 and wiring.holders[group] == key.1
    }

    if setting.off_when.is_empty() or has_table(ancestors, index) {
      spec wiring = Wiring { ..wiring, group_of: wiring.group_of + [-1] }
      continue
    }

    place = fields[index]
    holders = switches_for(setting.off_when, switch_of, proof_only(switches))
    group = group_at.get_or_insert((place.word, holders), groups.size)
    if group == groups.size {
      spec before = (wiring, switches, groups)
      groups.push(Group { word: place.word, mask: 0, followers: [] })
      hold(edit switches, holders, group)
      spec wiring = Wiring { ..wiring, holders: wiring.holders + [holders] }
      proof adds_group(
        before.0, device, fields, ancestors, spans, before.1, before.2, switches, holders,
        place.word,
      )
    }

    spec unjoined = (wiring, groups)
    groups[group].mask |= place.mask()
    if not spans[index].is_empty() { groups[group].followers.push(index) }
    spec wiring = Wiring { ..wiring, group_of: wiring.group_of + [group] }
    proof joins_group(
      unjoined.0, device, fields, ancestors, spans, switches, unjoined.1, groups, group,
    )
  }

  (groups, proof_only(wiring))
}

// The switches that test these conditions, in order.
fn switches_for(
  off_when: [Condition],
  switch_of: Map<Condition, Size>,
  switches: ProofOnly<List<Switch>>,
) -> List<Size> {
  proved require finds_switches(switch_of, switches)

  claim test_just(result, switches, off_when)

  found =
    off_when.map(condition => switch_of.get(condition) else panic("every condition has a switch"))

  found.sorted()
}

// Has these switches hold a group off.
fn hold(edit switches: [Switch], holders: [Size], group: Size) {
  claim have_gained(switches, old switches, holders, group)

  for at in holders { switches[at].groups.push(group) }
}

pub spec fn Layout.has_no_linkages(self) -> Bool {
  every reaction in @reactions { reaction.linkage is none }
}
