// Why the planned layouts always pass their checks.
part of planner

// The agency has its template at the decided positions, or else its previous layout, if any.
spec fn is_laid_out(
  next: Layout?,
  agency: Text,
  all_templates: Map<Text, Template>,
  decision: Decision,
  previous: County,
) -> Bool {
  if all_templates.get(agency) is some(template) and not decision.refusals.has(agency) {
    next is some(layout)
      and carries(layout.slots, template.channels)
      and rules.is_at(layout, decision.positions)
      and rules.are_as_fixed(layout.slots, template)
  } else {
    next == previous.layouts.get(agency)
  }
}

proof fn layouts_agree(
  next: Map<Text, Layout>,
  all_templates: Map<Text, Template>,
  decision: Decision,
  previous: County,
) {
  spec lineup = Lineup.of(all_templates, decision.refusals.keys(), previous)

  require lineup.is_consistent(), lineup.fits(decision.positions)
  require every agency: Text {
    is_laid_out(next.get(agency), agency, all_templates, decision, previous)
  }

  claim every _, layout in next { rules.is_at(layout, decision.positions) }
  claim layouts.all_agree(next)

  prove every agency, layout in next {
    rules.is_at(layout, decision.positions)
      and every slot in layout.slots { lineup.has(slot.channel) }
  } by {
    prove is_laid_out(layout, agency, all_templates, decision, previous)
  }
}

// Where the template's channel at this index is so far, or 0 if it has no position yet.
spec fn position_at(
  template: Template,
  shared_positions: Positions,
  slots: [Slot],
  at: Int,
) -> Int {
  if not 0 <= at < template.channels.size { return 0 }
  if set_position(template.channels[at], template, shared_positions) is some(set) { return set }
  if at < slots.size { Int(slots[at].position) } else { 0 }
}

// `taken` has just the places of the slots, and those that are set among the first `count`.
spec fn is_taken_by(
  taken: Set<(Str, Position)>,
  template: Template,
  shared_positions: Positions,
  count: Int,
  slots: [Slot],
) -> Bool {
  listed = template.channels
  count <= listed.size and every zone: Text {
    every position: Position {
      taken.has((zone, position)) == any at in 0..count {
        listed[at].zone == zone and position_at(template, shared_positions, slots, at) == position
      }
    }
  }
}

// If all sixteen positions were taken, then with the next channel the zone would have seventeen.
proof fn one_is_free(
  taken: Set<(Str, Position)>,
  template: Template,
  shared_positions: Positions,
  slots: [Slot],
) {
  spec listed = template.channels

  require slots.size < listed.size,
    set_position(listed[slots.size], template, shared_positions) is none
  require is_taken_by(taken, template, shared_positions, listed.size, slots)

  claim any position: Position { not taken.has((listed[slots.size].zone, position)) }

  spec zone = listed[slots.size].zone
  if every position: Position { taken.has((zone, position)) } {
    spec used = positions_in(template, shared_positions, slots, zone, listed.size)

    // Its channels would be at 1 to 16, and the next one at 0.
    prove every number in 1..17 { taken.has((zone, Position(number))) and used.has(number) }
    pigeonhole(range_list(0, 17), number => number, used)
  }
}

// Where each of a zone's channels is so far, among the template's first `count`.
spec fn positions_in(
  template: Template,
  shared_positions: Positions,
  slots: [Slot],
  zone: Text,
  count: Int,
) -> [Int] {
  spec listed = template.channels

  require 0 <= count <= listed.size

  claim result.size == listed[..count].count(other => other.zone == zone)
  claim every at in 0..count {
    listed[at].zone != zone or result.has(position_at(template, shared_positions, slots, at))
  }

  if count == 0 { return [] }
  earlier = positions_in(template, shared_positions, slots, zone, count - 1)
  if template.channels[count - 1].zone != zone { return earlier }
  earlier + [position_at(template, shared_positions, slots, count - 1)]
}
