// Works out every agency's next layout, from the templates and the previous layouts.
import ./admission
import ./channels { Channel, Position, positions_per_zone }
import ./layouts { County, Layout, Slot }
import ./placement { Obstacle }
import ./templates { Template }

pub data Plan { county: County, refusals: Map<Text, Obstacle> }

// The slots are the template's channels, one for one.
spec fn carries(slots: [Slot], listed: [Channel]) -> Bool {
  slots.size == listed.size and every at in 0..slots.size { slots[at].channel == listed[at] }
}

// `all_templates` has only the templates that could be read.
pub fn plan(all_templates: Map<Text, Template>, previous: County) -> Plan {
  claim every agency, template in all_templates {
    result.refusals.has(agency)
      or (result.county.layouts.get(agency) is some(layout)
        and carries(layout.slots, template.channels))
  }

  claim every agency: Text {
    if result.refusals.has(agency) or not all_templates.has(agency) {
      result.county.layouts.get(agency) == previous.layouts.get(agency)
    }
  }

  decision = admission.decide(all_templates, previous)
  var next = copy previous.layouts
  for agency, template in all_templates {
    if not decision.refusals.has(agency) { next[agency] = lay_out(template, decision.positions) }
  }

  county = County.of(next) catch _ { panic("a shared talkgroup was given two places") }
  Plan { county, refusals: decision.refusals }
}

// The agency's own channels fill the positions that are left over, in the template's order.
fn lay_out(template: Template, shared_positions: Map<Text, Position>) -> Layout {
  claim carries(result.slots, template.channels)

  var taken = Set<(Str, Position)>()
  for channel in template.channels {
    if channel.is_shared { taken.add((channel.zone, shared_positions[channel.key])) }
  }

  var slots = List<Slot>()
  for channel in template.channels {
    position = if channel.is_shared {
      shared_positions[channel.key]
    } else {
      first_free(channel.zone, taken)
    }

    taken.add((channel.zone, position))
    slots.push(Slot { channel, position })
  }

  Layout.of(slots) else panic("a channel or a position was used twice")
}

fn first_free(zone: Str, taken: Set<(Str, Position)>) -> Position {
  for position in 1..=positions_per_zone {
    if not taken.has((zone, position)) { return position }
  }

  panic("a template has at most sixteen channels in a zone")
}
