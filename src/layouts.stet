// One agency's layout, and the county's set of them. Neither can be made if it breaks the rules, so
// whatever is handed one of them, such as the code that saves it, needn't check.
import ./channels { Channel, Position, Positions }

pub data Slot { channel: Channel, position: Position }

// Where a user turns to.
pub data Place { zone: Text, position: Position }

pub fn Slot.place(self) -> Place { Place { zone: @channel.zone, position: @position } }

// Returns where every agency has to have this channel, or none if it's an agency's own.
pub fn Slot.common_place(self) -> Place? {
  if @channel.is_shared { @place() } else { none }
}

// No channel is there twice, and no two are at one position of a zone.
pub spec fn has_no_repeats(slots: [Slot]) -> Bool {
  every j in 0..slots.size {
    every i in 0..j {
      slots[i].channel.key != slots[j].channel.key
        and (slots[i].channel.zone != slots[j].channel.zone
          or slots[i].position != slots[j].position)
    }
  }
}

pub type Layout { pub readonly slots: List<Slot> }
  claim has_no_repeats(@slots)

pub Layout is Equal

pub fn Layout.of(take slots: List<Slot>) -> Layout? {
  claim (result is not none) == has_no_repeats(old slots)
  claim if result is some(layout) { layout.slots == old slots }

  var keys = Set<Text>(), places = Set<Place>()
  for slot in slots {
    if not keys.add(slot.channel.key) or not places.add(slot.place()) { return none }
  }

  Layout { slots }
}

pub proof fn no_zone_has_over_sixteen(layout: Layout, zone: Text) {
  claim layout.slots.count(slot => slot.channel.zone == zone) <= 16
  claim every slot in layout.slots { 1 <= slot.position <= 16 }

  spec members = layout.slots.filter(slot => slot.channel.zone == zone)
  pigeonhole_in_range(members, slot => Int(slot.position), 1, 17)
}

// A talkgroup that's shared in one layout is shared in the other, in the same zone and position.
spec fn agree(first: Layout, second: Layout) -> Bool {
  every ours in first.slots {
    every theirs in second.slots {
      if ours.channel.key == theirs.channel.key and ours.channel.is_shared {
        theirs.channel.is_shared
          and theirs.channel.zone == ours.channel.zone
          and theirs.position == ours.position
      }
    }
  }
}

pub spec fn all_agree(layouts: Map<Text, Layout>) -> Bool {
  every _, first in layouts {
    every _, second in layouts { agree(first, second) }
  }
}

// Every agency's layout, by the agency's name.
pub type County { pub readonly layouts: Map<Text, Layout> }
  claim all_agree(@layouts)

pub County is Equal

pub fn County.empty() -> County { County { layouts: Map() } }

pub fn County.without(self, agencies: Set<Text>) -> County {
  var layouts = Map<Text, Layout>()
  for agency, layout in @layouts {
    invariant every name, copied in layouts { @layouts.get(name) == copied }

    if not agencies.has(agency) { layouts[agency] = layout }
  }

  County { layouts }
}

// `places` has where each of the county's shared talkgroups is, and nothing else.
pub spec fn County.is_indexed_by(self, places: Map<Text, Place>) -> Bool {
  (every _, layout in @layouts {
    every slot in layout.slots {
      if slot.channel.is_shared { places.get(slot.channel.key) == slot.place() }
    }
  }) and every key, place in places { @has_shared(key, place.zone, place.position) }
}

pub spec fn County.has_shared(self, key: Text, zone: Text, position: Position?) -> Bool {
  any _, layout in @layouts {
    any slot in layout.slots {
      slot.channel.is_shared
        and slot.channel.key == key
        and slot.channel.zone == zone
        and position == slot.position
    }
  }
}

// Returns where each shared talkgroup is, by its key.
pub fn County.shared_places(self) -> Map<Text, Place> {
  claim @is_indexed_by(result)

  var places = Map<Text, Place>()
  for _, layout in @layouts {
    for slot in layout.slots {
      if slot.channel.is_shared { places[slot.channel.key] = slot.place() }
    }
  }

  places
}

pub fn County.shared_positions(self) -> Positions {
  claim every _, layout in @layouts {
    every slot in layout.slots {
      if slot.channel.is_shared { result.get(slot.channel.key) == slot.position }
    }
  }

  var positions = Positions()
  for key, place in @shared_places() { positions[key] = place.position }
  positions
}

// The agencies that have a channel at each of its places, with none for those that don't share it.
pub data Mismatch { channel: Text, agencies: Map<Place?, List<Text>> }

fn Mismatch.of(channel: Channel, layouts: Map<Text, Layout>) -> Mismatch {
  var agencies = Map<Place?, List<Text>>()
  for agency, layout in layouts {
    slot = layout.slots.first_where(each => each.channel.key == channel.key) else continue
    agencies.get_or_insert(slot.common_place(), []).push(agency)
  }

  Mismatch { channel: channel.name, agencies }
}

// Nothing tells which layout was changed, so this names them all, and starts with the odd one out.
pub Mismatch is Shown {
  fn text(self) -> LogLine {
    var line: LogLine =
      "the layouts disagree about {@channel}, so mend or remove whichever was changed:"
    for at, side in @agencies.entry_list().sorted_by(side => side.value.size) {
      line.add(if at == 0 { " it's " } else { ", but " })
      line.add(match side.key {
        some(place) => "at {place.zone}/{place.position}"
        none => "an agency's own channel"
      })

      for index, agency in side.value {
        line.add(if index == 0 { " for {agency}" } else { ", {agency}" })
      }
    }

    line
  }
}

spec fn is_recorded(slots: [Slot], places: Map<Text, Place?>) -> Bool {
  every slot in slots { places.get(slot.channel.key) == some(slot.common_place()) }
}

spec fn comes_from(places: Map<Text, Place?>, layouts: Map<Text, Layout>) -> Bool {
  every key, place in places {
    any _, layout in layouts {
      any slot in layout.slots { slot.channel.key == key and slot.common_place() == place }
    }
  }
}

pub fn County.of(take layouts: Map<Text, Layout>) -> County {
  claim succeeds == all_agree(old layouts)
  claim if succeeds { identical(result.layouts, old layouts) }

  var places = Map<Text, Place?>()
  for _, layout in layouts {
    invariant every name, done in layouts { _rest.has(name) or is_recorded(done.slots, places) }
    invariant comes_from(places, layouts)

    for at, slot in layout.slots {
      invariant is_recorded(layout.slots[..at], places)

      if places.get_or_insert(slot.channel.key, slot.common_place()) != slot.common_place() {
        fail Mismatch.of(slot.channel, layouts)
      }
    }
  }

  County { layouts }
}
