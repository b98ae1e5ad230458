// Decides which templates to use when they don't all fit together.
import ./channels { Channel, Position }
import ./layouts { County, Layout }
import ./placement { Obstacle }
import ./templates { Template }

// The positions suit every template that isn't refused, and every other agency's previous layout.
pub data Decision { positions: Map<Text, Position>, refusals: Map<Text, Obstacle> = Map() }

pub fn decide(all_templates: Map<Text, Template>, previous: County) -> Decision {
  everyone = Set.of(all_templates.keys())
  positions = placement.place(all_templates, everyone, previous) catch _ {
    return admit_in_turn(all_templates, previous)
  }

  Decision { positions }
}

// Starts from the templates that haven't changed, so that an edit can't push one of them out.
fn admit_in_turn(all_templates: Map<Text, Template>, previous: County) -> Decision {
  var accepted = Set<Text>()
  for agency, template in all_templates {
    if previous.layouts.get(agency) is some(layout) and has_same_channels(template, layout) {
      accepted.add(agency)
    }
  }

  var positions = placement.place(all_templates, accepted, previous) catch _ {
    panic("the previous positions fit the templates that haven't changed")
  }

  partners = possible_partners(all_templates, accepted, previous)

  // Accepting a template frees what its old layout held, which may let in one that was refused.
  turns = order_of_turns(all_templates, previous)
  loop {
    count_before = accepted.size
    var refusals = Map<Text, Obstacle>()
    for agency in turns {
      if accepted.has(agency) { continue }
      (wider, found) = admit(agency, all_templates, accepted, partners, previous) catch obstacle {
        refusals[agency] = obstacle
        continue
      }

      accepted = wider
      positions = found
    }

    if accepted.size == count_before { return Decision { positions, refusals } }
  }
}

fn identity(channel: Channel) -> (Text, Text, Bool) {
  (channel.key, channel.zone, channel.is_shared)
}

fn has_same_channels(template: Template, layout: Layout) -> Bool {
  Set.of(template.channels.map(identity))
    == Set.of(layout.slots.map(slot => identity(slot.channel)))
}

// Returns the agencies whose edits might fit, if other edited agencies' layouts were out of the
// way. Any other edit will be refused, and would take down with it those that it was tried with.
fn possible_partners(
  all_templates: Map<Text, Template>,
  unchanged: Set<Text>,
  previous: County,
) -> Set<Text> {
  var partners = Set.of(all_templates.keys().filter(agency => previous.layouts.has(agency)))
    .difference(unchanged)

  loop {
    count_before = partners.size
    staying = previous.without(partners)
    partners.retain(agency => {
      _ = placement.place(all_templates, Set.of([agency]).union(unchanged), staying) catch _ {
        return false
      }

      true
    })

    if partners.size == count_before { return partners }
  }
}

// Agencies that have a layout go first. Then come those that conflict with the fewest others, so
// that one template's typo doesn't become the standard for the rest.
fn order_of_turns(all_templates: Map<Text, Template>, previous: County) -> List<Text> {
  var by_key = Map<Str, List<read Channel>>()
  for _, template in all_templates {
    for channel in template.channels { by_key.get_or_insert(channel.key, []).push(channel) }
  }

  ranks = all_templates.map((agency, template) => {
    conflicts = template.channels.sum(channel => {
      by_key[channel.key].count(other => channel.conflicts_with(other))
    })

    (not previous.layouts.has(agency), conflicts, agency)
  })

  ranks.sorted().map(rank => rank.2)
}

// Returns the accepted agencies with this one added, and their positions.
//
// Some edits only work together, as when every agency renames a zone. So while old layouts are in
// the way, this also takes their agencies' new templates, if they're among `partners`. If that
// doesn't help, it fails with what stops this agency alone.
fn admit(
  agency: Str,
  all_templates: Map<Text, Template>,
  accepted: Set<Text>,
  partners: Set<Text>,
  previous: County,
) -> (Set<Text>, Map<Text, Position>) {
  var group = copy accepted, first_obstacle: Obstacle? = none
  group.add(agency)
  loop {
    positions = placement.place(all_templates, group, previous) catch obstacle {
      count_before = group.size
      for other, layout in previous.layouts {
        if partners.has(other) and is_in_the_way(layout, obstacle) { group.add(other) }
      }

      if group.size == count_before { fail first_obstacle else obstacle }
      if first_obstacle is none { first_obstacle = obstacle }
      continue
    }

    return (group, positions)
  }
}

fn is_in_the_way(layout: Layout, obstacle: Obstacle) -> Bool {
  layout.slots.any(slot => match obstacle {
    :disagreement(listings) => slot.channel.key == listings[0].channel.key
    :no_positions(zone, _) => slot.channel.is_shared and slot.channel.zone == zone
  })
}
