// Finds a direct clash between positions that are fixed or held by a layout, to tell staff why a
// template was refused. It plays no part in deciding that.
import ./channels { Channel, Position }
import ./layouts { Place }
import ./planner { Plan }
import ./templates { Template }

// A channel that can't leave its position, and the agencies that it's there for.
pub data Pin {
  name: Text,
  position: Position,
  fixed_by: List<Text> = [],
  kept_by: List<Text> = [],  // in layouts that were left in place
}

// Two channels that one agency carries, and that are pinned to one position of a zone.
pub data Pair { first: Pin, second: Pin, zone: Text, carrier: Text }

fn Pair.has_fixed(self) -> Bool {
  not (@first.fixed_by.is_empty() and @second.fixed_by.is_empty())
}

pub type Clash = two_positions(ours: Pin, theirs: Pin) | two_channels(Pair)

// The shared talkgroups that are pinned, by their zones and keys.
type Pins = Map<(Text, Text), Pin>

// What the search for each refused agency looks through.
type Search {
  all_templates: read Map<Text, Template>,
  plan: read Plan,
  places: Map<Text, Place>,  // of the county's shared talkgroups, by their keys
  has_fixed_positions: Bool,
}

// Returns a clash for each refused agency that has one.
pub fn find_all(all_templates: Map<Text, Template>, plan: Plan) -> Map<Text, Clash> {
  search = Search {
    all_templates,
    plan,
    places: plan.county.shared_places(),
    has_fixed_positions: all_templates.any((_, template) => not template.fixed.is_empty()),
  }

  Map.of_pairs(plan.refusals.filter_map((agency, _) => { (agency, try search.best_clash(agency)) }))
}

// Tries the reasons in the order that they're preferred. Of each kind, one that involves another
// refused agency comes last. Two that move a talkgroup together are in each other's way, but only
// because of a third.
fn Search.best_clash(self, agency: Str) -> Clash? {
  others = @plan.county.layouts.keys().filter(other => other != agency).sorted()
  not_refused = others.filter(other => not @plan.refusals.has(other))
  @fixed_clash(agency, not_refused)
    else @fixed_clash(agency, others)
    else @held_pair(agency, not_refused)
    else @held_pair(agency, others)
}

// Finds a clash that a fixed position is part of.
fn Search.fixed_clash(self, agency: Str, others: [Text]) -> Clash? {
  // With no `at` line there can be none. Knowing that saves going through every layout for every
  // refusal.
  if not @has_fixed_positions { return none }

  template = @all_templates[agency]
  var pins = @pins_of(others)
  for channel in template.channels {
    if not channel.is_shared { continue }
    ours = fixed_pin(channel, agency, template) else continue
    if pins.get((channel.zone, channel.key)) is some(theirs) and theirs.position != ours.position {
      return :two_positions(ours, theirs)
    }

    pins[(channel.zone, channel.key)] = ours
  }

  // A layout that's left in place pins all of its talkgroups, so its clashes were found above.
  for carrier in [copy agency] + others.filter(other => @plan.used.has(other)) {
    if @pairs_on_radio(carrier, pins).first_where(pair => pair.has_fixed()) is some(pair) {
      return :two_channels(pair)
    }
  }

  none
}

// Finds two of the agency's talkgroups that layouts left in place hold at one position.
fn Search.held_pair(self, agency: Str, others: [Text]) -> Clash? {
  // This test too only saves going through every layout.
  if not @has_two_at_one_place(agency) { return none }

  kept = others.filter(other => not @plan.used.has(other))
  :two_channels(try @pairs_on_radio(agency, @pins_of(kept)).first())
}

fn Search.has_two_at_one_place(self, agency: Str) -> Bool {
  var taken = Set<(Str, Position)>()
  for channel in @all_templates[agency].channels {
    place = @places.get(channel.key) else continue
    if not taken.add((place.zone, place.position)) { return true }
  }

  false
}

// A layout that's left in place pins all of its shared talkgroups, and a template that was used
// pins those that it fixes.
fn Search.pins_of(self, agencies: [Text]) -> Pins {
  var pins = Pins()
  for agency in agencies {
    is_kept = not @plan.used.has(agency)
    for slot in @plan.county.layouts[agency].slots {
      channel = slot.channel
      if not channel.is_shared { continue }
      if not is_kept and not @all_templates[agency].fixed.has(channel.key) { continue }
      edit pin = pins.get_or_insert((channel.zone, channel.key), Pin {
        name: channel.name,
        position: slot.position,
      })

      if is_kept { pin.kept_by.push(agency) } else { pin.fixed_by.push(agency) }
    }
  }

  pins
}

fn fixed_pin(channel: Channel, agency: Str, template: Template) -> Pin? {
  Pin { name: channel.name, position: try template.fixed.get(channel.key), fixed_by: [agency] }
}

// Pairs each of the carrier's channels with the last one before it that's pinned to the same place.
fn Search.pairs_on_radio(self, carrier: Str, pins: Pins) -> List<Pair> {
  template = @all_templates[carrier]
  var by_place = Map<(Str, Position), Pin>(), pairs = List<Pair>()
  for channel in template.channels {
    pinned = if channel.is_shared {
      copy pins.get((channel.zone, channel.key))
    } else {
      fixed_pin(channel, carrier, template)
    }

    pin = pinned else continue
    if by_place.get((channel.zone, pin.position)) is some(first) {
      pairs.push(Pair { first, second: pin, zone: channel.zone, carrier })
    }

    by_place[(channel.zone, pin.position)] = pin
  }

  pairs
}
