// Works out every agency's next layout, from the templates and the previous layouts.
part proofs/planner

import ./admission { Decision }
import ./channels { Channel, Position, Positions, positions_per_zone }
import ./knob_search { has_given_up }
import ./layouts { County, Layout, Slot }
import ./placement { Obstacle }
import ./rules { Lineup }
import ./templates { Template }

// Each agency whose template was read is in either `used` or `refusals`.
pub data Plan { county: County, used: Set<Text>, refusals: Map<Text, Obstacle> }

// The slots are the template's channels, one for one.
spec fn carries(slots: [Slot], listed: [Channel]) -> Bool {
  slots.size == listed.size and every at in 0..slots.size { slots[at].channel == listed[at] }
}

// `all_templates` has only the templates that could be read.
pub fn plan(all_templates: Map<Text, Template>, previous: County) -> Plan {
  claim every agency: Text {
    result.used.has(agency) == (all_templates.has(agency) and not result.refusals.has(agency))
  }

  // Rule 3: unless a template is refused, its layout has just its channels. It will also count as
  // unchanged next time, which includes that each fixed channel is at its position.
  claim every agency, template in all_templates {
    result.refusals.has(agency)
      or (result.county.layouts.get(agency) is some(layout)
        and carries(layout.slots, template.channels)
        and rules.is_unchanged(template, layout))
  }

  // Rule 3: otherwise the previous layout is left as it was.
  claim every agency: Text {
    if result.refusals.has(agency) or not all_templates.has(agency) {
      result.county.layouts.get(agency) == previous.layouts.get(agency)
    }
  }

  // Rule 8: whatever the others say, a channel that's already where its template fixes it stays
  // there, even if that template is refused.
  claim every agency, template in all_templates {
    if previous.layouts.get(agency) is some(before)
        and result.county.layouts.get(agency) is some(after) {
      every was in before.slots {
        every now in after.slots {
          if now.channel.key == was.channel.key
              and template.fixed.get(was.channel.key) == was.position {
            now.position == was.position
          }
        }
      }
    }
  }

  // Rule 4: a template that hasn't changed is never refused.
  claim every agency, template in all_templates {
    if previous.layouts.get(agency) is some(layout) and rules.is_unchanged(template, layout) {
      not result.refusals.has(agency)
    }
  }

  // A template is only refused if it can't fit with the others that were used, wherever their
  // talkgroups are put, or else as one whose search gave up.
  claim every agency, obstacle in result.refusals {
    if obstacle.is_timeout() {
      has_given_up()
    } else {
      Lineup.of(all_templates, result.refusals.keys(), previous).accepting(agency).is_impossible()
    }
  }

  // If the templates all fit together, they're all used.
  claim has_given_up()
    or result.refusals.is_empty()
    or Lineup.of(all_templates, [], previous).is_impossible()

  // Rule 5: no shared talkgroup moves that could have stayed along with those that did.
  claim has_given_up() or any positions: Positions {
    (every _, layout in result.county.layouts { rules.is_at(layout, positions) })
      and Lineup.of(all_templates, result.refusals.keys(), previous).has_no_needless_move(positions)
  }

  // Rule 1: the layouts always pass the county's check.
  claim County.of never failed

  decision = admission.decide(all_templates, previous)
  spec lineup = Lineup.of(all_templates, decision.refusals.keys(), previous)
  prove lineup.is_consistent() and lineup.fits(decision.positions)

  next = next_layouts(all_templates, decision, previous)
  proof layouts_agree(next, all_templates, decision, previous)
  county = County.of(next) catch _ { panic("a shared talkgroup was given two places") }
  used = Set.of(all_templates.keys().filter(agency => not decision.refusals.has(agency)))
  Plan { county, used, refusals: decision.refusals }
}

fn next_layouts(
  all_templates: Map<Text, Template>,
  decision: Decision,
  previous: County,
) -> Map<Text, Layout> {
  proved require every agency, template in all_templates {
    decision.refusals.has(agency)
      or (rules.has_room(template, decision.positions)
        and rules.is_respected(template, decision.positions))
  }

  claim every agency: Text {
    is_laid_out(result.get(agency), agency, all_templates, decision, previous)
  }

  var next = copy previous.layouts
  for agency, template in all_templates {
    invariant every name: Text {
      if _rest.has(name) {
        next.get(name) == previous.layouts.get(name)
      } else {
        is_laid_out(next.get(name), name, all_templates, decision, previous)
      }
    }

    if not decision.refusals.has(agency) { next[agency] = lay_out(template, decision.positions) }
  }

  next
}

// Returns none for a channel that takes whatever is left over.
fn set_position(channel: Channel, template: Template, shared_positions: Positions) -> Position? {
  if channel.is_shared {
    shared_positions.get(channel.key)
  } else {
    template.fixed.get(channel.key)
  }
}

// Own channels that aren't fixed fill the positions that are left over, in the template's order.
fn lay_out(template: Template, shared_positions: Positions) -> Layout {
  proved require rules.has_room(template, shared_positions)
  proved require rules.is_respected(template, shared_positions)
  claim carries(result.slots, template.channels) and rules.is_at(result, shared_positions)
  claim rules.are_as_fixed(result.slots, template)

  // Rule 2: the slots always pass the layout's check.
  claim every Layout.of(_) returned layout { layout is not none }

  var taken = Set<(Str, Position)>()
  for at, channel in template.channels {
    invariant is_taken_by(taken, template, shared_positions, at, [])

    if set_position(channel, template, shared_positions) is some(position) {
      taken.add((channel.zone, position))
    }
  }

  var slots = List<Slot>()
  for at, channel in template.channels {
    invariant carries(slots, template.channels[..at]) and layouts.has_no_repeats(slots)
    invariant is_taken_by(taken, template, shared_positions, template.channels.size, slots)
    invariant every slot in slots {
      if set_position(slot.channel, template, shared_positions) is some(set) {
        slot.position == set
      } else {
        every other in template.channels {
          other.zone != slot.channel.zone
            or set_position(other, template, shared_positions) != slot.position
        }
      }
    }

    position = if set_position(channel, template, shared_positions) is some(set) {
      set
    } else {
      proof one_is_free(taken, template, shared_positions, slots)
      first_free(channel.zone, taken)
    }

    taken.add((channel.zone, position))
    slots.push(Slot { channel, position })
  }

  Layout.of(slots) else panic("a channel or a position was used twice")
}

fn first_free(zone: Str, taken: Set<(Str, Position)>) -> Position {
  proved require any position: Position { not taken.has((zone, position)) }
  claim never panics
  claim not taken.has((zone, result))

  for position in 1..=positions_per_zone {
    if not taken.has((zone, position)) { return position }
  }

  panic("a template has at most sixteen channels in a zone")
}
