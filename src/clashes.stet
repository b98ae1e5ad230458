// Finds a direct clash between positions that are fixed or held by a layout, to tell staff why a
// template was refused. It plays no part in deciding that.
import ./channels { Channel, Position }
import ./layouts { Place }
import ./planner { Plan }
import ./templates { Template }

// A channel that can't leave its position, and the agencies that it's there for.
pub data Pin {
  name: Text,
  position: Position,
  fixed_by: List<Text> = [],
  kept_by: List<Text> = [],  // in layouts that were left in place
}

pub type Clash =
  | two_positions(ours: Pin, theirs: Pin)
  | two_channels(first: Pin, second: Pin, zone: Text, carrier: Text)

// The shared talkgroups that are pinned, by their zones and keys.
type Pins = Map<(Text, Text), Pin>

// Returns a clash for each refused agency that has one.
pub fn find_all(all_templates: Map<Text, Template>, plan: Plan) -> Map<Text, Clash> {
  places = plan.county.shared_places()
  Map.of_pairs(plan.refusals.filter_map((agency, _) => {
    (agency, try find(agency, all_templates, plan, places))
  }))
}

fn find(
  agency: Str,
  all_templates: Map<Text, Template>,
  plan: Plan,
  places: Map<Text, Place>,
) -> Clash? {
  others = plan.county.layouts.keys().filter(other => other != agency).sorted()

  // Two that move a talkgroup together are in each other's way, but only because of a third.
  not_refused = others.filter(other => not plan.refusals.has(other))
  fixed = find_fixed(not_refused, agency, all_templates, plan)
    else find_fixed(others, agency, all_templates, plan)
  if fixed is not none { return fixed }

  // This test only saves going through every layout for every refusal.
  if not has_two_at_one_place(all_templates[agency], places) { return none }
  find_held(not_refused, agency, all_templates, plan)
    else find_held(others, agency, all_templates, plan)
}

fn has_two_at_one_place(template: Template, places: Map<Text, Place>) -> Bool {
  placed = template.channels.filter_map(channel => copy places.get(channel.key))
  Set.of(placed).size < placed.size
}

// Finds two of the agency's talkgroups that layouts left in place hold at one position.
fn find_held(
  others: [Text],
  agency: Str,
  all_templates: Map<Text, Template>,
  plan: Plan,
) -> Clash? {
  kept = others.filter(other => not plan.used.has(other))
  find_on_radio(agency, all_templates[agency], pins_of(kept, Set(), all_templates, plan), _ => true)
}

// Finds a clash that a fixed position is part of.
fn find_fixed(
  others: [Text],
  agency: Str,
  all_templates: Map<Text, Template>,
  plan: Plan,
) -> Clash? {
  if all_templates.all((_, template) => template.fixed.is_empty()) { return none }
  template = all_templates[agency]
  used = others.filter(other => plan.used.has(other))
  var pins = pins_of(others, Set.of(used), all_templates, plan)
  for channel in template.channels {
    if not channel.is_shared { continue }
    ours = fixed_pin(channel, agency, template) else continue
    if pins.get((channel.zone, channel.key)) is some(theirs) and theirs.position != ours.position {
      return :two_positions(ours, theirs)
    }

    pins[(channel.zone, channel.key)] = ours
  }

  // A layout that's left in place pins all of its talkgroups, so its clashes were found above.
  for carrier in [copy agency] + used {
    clash = find_on_radio(carrier, all_templates[carrier], pins, pin => not pin.fixed_by.is_empty())
    if clash is not none { return clash }
  }

  none
}

fn pins_of(
  agencies: [Text],
  used: Set<Text>,
  all_templates: Map<Text, Template>,
  plan: Plan,
) -> Pins {
  var pins = Pins()
  for agency in agencies {
    is_kept = not used.has(agency)
    for slot in plan.county.layouts[agency].slots {
      channel = slot.channel
      if not channel.is_shared { continue }
      if not is_kept and not all_templates[agency].fixed.has(channel.key) { continue }
      edit pin = pins.get_or_insert((channel.zone, channel.key), Pin {
        name: channel.name,
        position: slot.position,
      })

      if is_kept { pin.kept_by.push(agency) } else { pin.fixed_by.push(agency) }
    }
  }

  pins
}

fn fixed_pin(channel: Channel, agency: Str, template: Template) -> Pin? {
  Pin { name: channel.name, position: try template.fixed.get(channel.key), fixed_by: [agency] }
}

// Finds two of the carrier's channels that are pinned to one position, where at least one `counts`.
fn find_on_radio(carrier: Str, template: Template, pins: Pins, counts: fn(Pin) -> Bool) -> Clash? {
  var by_place = Map<(Str, Position), Pin>()
  for channel in template.channels {
    pinned = if channel.is_shared {
      copy pins.get((channel.zone, channel.key))
    } else {
      fixed_pin(channel, carrier, template)
    }

    pin = pinned else continue
    if by_place.get((channel.zone, pin.position)) is some(first)
        and (counts(first) or counts(pin)) {
      return :two_channels(first, pin, channel.zone, carrier)
    }

    by_place[(channel.zone, pin.position)] = pin
  }

  none
}
