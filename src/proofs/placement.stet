// Carries the rules from templates and layouts to radios, and from radios to zones.
part of placement

// ## Radios
spec fn is_for_layout(radio: Radio, layout: layouts.Layout) -> Bool {
  radio.is_kept
    and radio.fixed.is_empty()
    and radio.channels.size == layout.slots.size
    and every at in 0..layout.slots.size { radio.channels[at] == layout.slots[at].channel }
}

spec fn is_for_template(radio: Radio, template: Template) -> Bool {
  not radio.is_kept
    and identical(radio.fixed, template.fixed)
    and radio.channels.size == template.channels.size
    and every at in 0..template.channels.size { radio.channels[at] == template.channels[at] }
}

spec fn belongs(radio: Radio, lineup: rules.Lineup) -> Bool {
  if lineup.accepted.has(radio.agency) {
    lineup.all_templates.get(radio.agency) is some(template) and is_for_template(radio, template)
  } else {
    lineup.previous.layouts.get(radio.agency) is some(layout) and is_for_layout(radio, layout)
  }
}

// There's a radio for each agency of the lineup, and no other.
spec fn stand_for(radios: [Radio], lineup: rules.Lineup) -> Bool {
  (every radio in radios { belongs(radio, lineup) })
    and (every agency, _ in lineup.all_templates {
      not lineup.accepted.has(agency) or any radio in radios { radio.agency == agency }
    })
    and every agency, _ in lineup.previous.layouts {
      lineup.accepted.has(agency) or any radio in radios { radio.agency == agency }
    }
}

spec fn is_on(channel: Channel, radios: [Radio]) -> Bool {
  any radio in radios {
    any each in radio.channels { each == channel }
  }
}

spec fn are_consistent(radios: [Radio]) -> Bool {
  every ours: Channel {
    every theirs: Channel {
      if is_on(ours, radios) and is_on(theirs, radios) { rules.are_compatible(ours, theirs) }
    }
  }
}

spec fn match_first(listed: [read Channel], first_seen: Map<Str, read Channel>) -> Bool {
  every channel in listed {
    first_seen.get(channel.key) is some(first)
      and rules.are_compatible(channel, first)
      and rules.are_compatible(first, channel)
  }
}

// A kept layout's shared talkgroups all have previous places.
spec fn is_known(radio: Radio, previous: Map<Text, Place>) -> Bool {
  every channel in radio.channels {
    not radio.is_kept or not channel.is_shared or previous.has(channel.key)
  }
}

spec fn are_known(radios: [Radio], previous: Map<Text, Place>) -> Bool {
  every radio in radios { is_known(radio, previous) }
}

// The positions suit these of the radio's channels.
spec fn suit_part(
  positions: Positions,
  listed: [read Channel],
  radio: Radio,
  previous: Map<Text, Place>,
) -> Bool {
  zones.suit(positions, listed, radio.is_kept, previous)
    and zones.respect(positions, listed, radio.fixed)
}

spec fn suit_all(positions: Positions, radios: [Radio], previous: Map<Text, Place>) -> Bool {
  every radio in radios { suit_part(positions, radio.channels, radio, previous) }
}

spec fn stays(channel: Channel, positions: Positions, previous: Map<Text, Place>) -> Bool {
  channel.is_shared
    and previous.get(channel.key) is some(was)
    and was.zone == channel.zone
    and positions.get(channel.key) == was.position
}

spec fn keeps_as_many(
  positions: Positions,
  other: Positions,
  radios: [Radio],
  previous: Map<Text, Place>,
) -> Bool {
  every channel: Channel {
    if is_on(channel, radios) and stays(channel, other, previous) {
      stays(channel, positions, previous)
    }
  }
}

spec fn is_least_moved(positions: Positions, radios: [Radio], previous: Map<Text, Place>) -> Bool {
  every other: Positions {
    if suit_all(other, radios, previous) and keeps_as_many(other, positions, radios, previous) {
      keeps_as_many(positions, other, radios, previous)
    }
  }
}

proof fn same_channels(radios: [Radio], lineup: rules.Lineup) {
  require stand_for(radios, lineup)
  claim every channel: Channel { is_on(channel, radios) == lineup.has(channel) }
  claim are_consistent(radios) == lineup.is_consistent()
}

proof fn same_fit(radios: [Radio], lineup: rules.Lineup, places: Map<Text, Place>) {
  require stand_for(radios, lineup), lineup.previous.is_indexed_by(places)
  claim are_known(radios, places)
  claim every positions: Positions {
    suit_all(positions, radios, places) == lineup.fits(positions)
  }

  prove every positions: Positions {
    suit_all(positions, radios, places) == lineup.fits(positions)
  } by {
    prove every radio in radios {
      if lineup.accepted.has(radio.agency) {
        suit_part(positions, radio.channels, radio, places)
          == (rules.has_room(lineup.all_templates[radio.agency], positions)
            and rules.is_respected(lineup.all_templates[radio.agency], positions))
      } else {
        suit_part(positions, radio.channels, radio, places)
          == rules.is_at(lineup.previous.layouts[radio.agency], positions)
      }
    }
  }
}

proof fn same_moves(
  radios: [Radio],
  lineup: rules.Lineup,
  places: Map<Text, Place>,
  positions: Positions,
) {
  require stand_for(radios, lineup), lineup.previous.is_indexed_by(places)
  claim if is_least_moved(positions, radios, places) { lineup.has_no_needless_move(positions) }

  same_fit(radios, lineup, places)
  prove every other: Positions {
    every channel: Channel {
      lineup.stays(channel, other) == (is_on(channel, radios) and stays(channel, other, places))
    }
  }
}

// ## Zones
spec fn are_named(by_name: Map<Text, Zone>, previous: Map<Text, Place>) -> Bool {
  every name, zone in by_name { zone.name == name and zone.follows(previous) }
}

spec fn has_key(by_name: Map<Text, Zone>, name: Text, key: Text) -> Bool {
  by_name.get(name) is some(zone) and zone.indexes.has(key)
}

spec fn shares(listed: [read Channel], name: Text, key: Text) -> Bool {
  any channel in listed {
    channel.is_shared and channel.zone == name and channel.key == key
  }
}

spec fn allow_all(by_name: Map<Text, Zone>, positions: Positions) -> Bool {
  every _, zone in by_name { zone.allows(positions) }
}

// The zones have just the radios' shared talkgroups, and allow just the positions that suit them.
spec fn describe(by_name: Map<Text, Zone>, radios: [Radio], previous: Map<Text, Place>) -> Bool {
  are_named(by_name, previous)
    and (every name: Text {
      every key: Text {
        has_key(by_name, name, key) == any radio in radios { shares(radio.channels, name, key) }
      }
    })
    and every positions: Positions {
      allow_all(by_name, positions) == suit_all(positions, radios, previous)
    }
}

spec fn has_added(
  by_name: Map<Text, Zone>,
  before: Map<Text, Zone>,
  radio: Radio,
  previous: Map<Text, Place>,
) -> Bool {
  (every name: Text {
    every key: Text {
      has_key(by_name, name, key)
        == (has_key(before, name, key) or shares(radio.channels, name, key))
    }
  })
    and every positions: Positions {
      allow_all(by_name, positions)
        == (allow_all(before, positions) and suit_part(positions, radio.channels, radio, previous))
    }
}

proof fn suits_by_zone(
  positions: Positions,
  radio: Radio,
  groups: Map<Text, List<read Channel>>,
  previous: Map<Text, Place>,
) {
  require every channel in radio.channels {
    groups.get(channel.zone) is some(members) and members.has(channel)
  }

  require every _, members in groups {
    every channel in members { radio.channels.has(channel) }
  }

  claim suit_part(positions, radio.channels, radio, previous)
    == every _, listed in groups { suit_part(positions, listed, radio, previous) }
}

proof fn zones_are_apart(by_name: Map<Text, Zone>, radios: [Radio], previous: Map<Text, Place>) {
  require describe(by_name, radios, previous), are_consistent(radios)
  claim every first: Text {
    every second: Text {
      every key: Text {
        first == second or not has_key(by_name, first, key) or not has_key(by_name, second, key)
      }
    }
  }
}

proof fn least_moved_by_zone(
  by_name: Map<Text, Zone>,
  radios: [Radio],
  previous: Map<Text, Place>,
  positions: Positions,
) {
  require describe(by_name, radios, previous)
  claim if every _, zone in by_name { zone.is_least_moved(positions, previous) } {
    is_least_moved(positions, radios, previous)
  }

  prove every other: Positions {
    keeps_as_many(other, positions, radios, previous)
        == keeps_by_zone(other, positions, by_name, previous)
      and keeps_as_many(positions, other, radios, previous)
        == keeps_by_zone(positions, other, by_name, previous)
  } by {
    same_keeps(other, positions, by_name, radios, previous)
  }
}

spec fn keeps_by_zone(
  positions: Positions,
  other: Positions,
  by_name: Map<Text, Zone>,
  previous: Map<Text, Place>,
) -> Bool {
  every _, zone in by_name {
    every key, _ in zone.indexes {
      not zone.leaves(key, other, previous) or zone.leaves(key, positions, previous)
    }
  }
}

proof fn same_keeps(
  positions: Positions,
  other: Positions,
  by_name: Map<Text, Zone>,
  radios: [Radio],
  previous: Map<Text, Place>,
) {
  require describe(by_name, radios, previous)
  claim keeps_as_many(positions, other, radios, previous)
    == keeps_by_zone(positions, other, by_name, previous)

  prove every channel: Channel {
    if channel.is_shared and is_on(channel, radios) { has_key(by_name, channel.zone, channel.key) }
  }

  prove every name, zone in by_name {
    every key, _ in zone.indexes {
      has_key(by_name, name, key) and any radio in radios {
        any channel in radio.channels {
          is_on(channel, radios)
            and channel.is_shared
            and channel.zone == name
            and channel.key == key
        }
      }
    }
  }
}
