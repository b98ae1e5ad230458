// Gives every shared talkgroup in the county one position, and moves as few as it can.
part proofs/placement

import ./channels { Channel, Positions }
import ./knob_search { NoPositions, has_given_up }
import ./layouts { County, Place }
import ./rules
import ./templates { Template }
import ./zones { Zone }

// How one agency lists a channel.
pub data Listing { agency: Text, channel: Channel }

// Why some templates can't all be used.
pub type Obstacle =
  | disagreement(List<Listing>)  // Every listing of a talkgroup whose zone or sharing differs.
  | no_positions(zone: Text, reason: NoPositions)

pub spec fn Obstacle.is_timeout(self) -> Bool { self is :no_positions(_, :gave_up) }

// What an agency's radios are to carry. A kept layout isn't rebuilt, so nothing in it can move.
type Radio { agency: Str, channels: List<read Channel>, fixed: Positions, is_kept: Bool }
  claim @channels.all_distinct(channel => channel.key)

// Returns each shared talkgroup's position, by its key. The accepted agencies are to carry their
// templates, and the others their previous layouts.
pub fn place(
  all_templates: Map<Text, Template>,
  accepted: Set<Text>,
  previous: County,
) -> Positions {
  spec lineup = rules.Lineup { all_templates, accepted: SpecSet.of(accepted.keys()), previous }
  claim if succeeds { lineup.is_consistent() and lineup.fits(result) }
  claim if succeeds and not has_given_up() { lineup.has_no_needless_move(result) }
  claim if fails obstacle {
    if obstacle.is_timeout() { has_given_up() } else { lineup.is_impossible() }
  }

  radios = radios_of(all_templates, accepted, previous)
  proof same_channels(radios, lineup)
  if disputed_key(radios) is some(key) { fail Obstacle.disagreement(listings_of(key, radios)) }
  places = previous.shared_places()
  proof same_fit(radios, lineup, places)
  positions = place_zones(radios, places)
  proof same_moves(radios, lineup, places, positions)
  positions
}

fn radios_of(
  all_templates: Map<Text, Template>,
  accepted: Set<Text>,
  previous: County,
) -> List<Radio> {
  claim stand_for(result, rules.Lineup {
    all_templates,
    accepted: SpecSet.of(accepted.keys()),
    previous,
  })

  var radios = List<Radio>()
  for agency, layout in previous.layouts {
    if accepted.has(agency) { continue }
    var carried = List<read Channel>()
    for slot in layout.slots { carried.push(slot.channel) }
    radios.push(Radio { agency, channels: carried, fixed: Positions(), is_kept: true })
  }

  for agency, template in all_templates {
    if not accepted.has(agency) { continue }
    var carried = List<read Channel>()
    for channel in template.channels { carried.push(channel) }
    radios.push(Radio { agency, channels: carried, fixed: template.fixed, is_kept: false })
  }

  radios
}

fn place_zones(radios: [Radio], previous: Map<Text, Place>) -> Positions {
  proved require are_consistent(radios) and are_known(radios, previous)
  claim if succeeds { suit_all(result, radios, previous) }
  claim if succeeds and not has_given_up() { is_least_moved(result, radios, previous) }
  claim if fails obstacle {
    if obstacle.is_timeout() {
      has_given_up()
    } else {
      every other: Positions { not suit_all(other, radios, previous) }
    }
  }

  by_name = shared_zones(radios, previous)
  proof zones_are_apart(by_name, radios, previous)
  var positions = Positions()
  for name, zone in by_name {
    invariant every done, placed in by_name { _rest.has(done) or placed.allows(positions) }
    invariant has_given_up() or every done, placed in by_name {
      _rest.has(done) or placed.is_least_moved(positions, previous)
    }

    spec before = positions
    zone.place(edit positions, proof_only(previous)) catch reason {
      fail Obstacle.no_positions(name, reason)
    }

    prove every other, placed in by_name {
      other == name
        or (placed.allows(positions) == placed.allows(before)
          and placed.is_least_moved(positions, previous) == placed.is_least_moved(before, previous))
    } by {
      if other != name {
        zones.other_keys_are_ignored(placed, before, positions, previous)
      }
    }
  }

  proof least_moved_by_zone(by_name, radios, previous, positions)
  positions
}

fn disputed_key(radios: [Radio]) -> Text? {
  claim (result is none) == are_consistent(radios)

  var first_seen = Map<Str, read Channel>()
  for at, radio in radios {
    invariant every key, first in first_seen { first.key == key and is_on(first, radios) }

    for offset, channel in radio.channels {
      invariant every done in radios[..at] { match_first(done.channels, first_seen) }
      invariant match_first(radio.channels[..offset], first_seen)

      if channel.conflicts_with(first_seen.get_or_insert(channel.key, channel)) {
        return channel.key
      }
    }
  }

  none
}

fn listings_of(key: Str, radios: [Radio]) -> List<Listing> {
  radios.filter_map(radio => {
    channel = try radio.channels.first_where(each => each.key == key)
    Listing { agency: radio.agency, channel }
  })
}

fn shared_zones(radios: [Radio], previous: Map<Text, Place>) -> Map<Text, Zone> {
  proved require are_known(radios, previous)
  claim describe(result, radios, previous)

  var by_name = Map<Text, Zone>()
  for radio in radios { add_radio(edit by_name, radio, previous) }

  by_name
}

fn add_radio(edit by_name: Map<Text, Zone>, radio: Radio, previous: Map<Text, Place>) {
  proved require are_named(by_name, previous) and is_known(radio, previous)
  claim are_named(by_name, previous) and has_added(by_name, old by_name, radio, previous)

  groups = radio.channels.group_by(channel => channel.zone)
  for name, members in groups {
    invariant are_named(by_name, previous)
    invariant every zone: Text {
      every key: Text {
        has_key(by_name, zone, key)
          == (has_key(old by_name, zone, key)
            or (not _rest.has(zone) and shares(radio.channels, zone, key)))
      }
    }

    invariant every positions: Positions {
      allow_all(by_name, positions)
        == (allow_all(old by_name, positions) and every done, listed in groups {
          _rest.has(done) or suit_part(positions, listed, radio, previous)
        })
    }

    prove every channel in members { radio.channels.has(channel) and channel.zone == name }
    prove every channel in radio.channels { channel.zone != name or members.has(channel) }
    if members.any(channel => channel.is_shared) {
      add_members(edit by_name, name, members, radio, previous)
    }
  }

  prove every positions: Positions {
    suit_part(positions, radio.channels, radio, previous)
      == every _, listed in groups { suit_part(positions, listed, radio, previous) }
  } by {
    suits_by_zone(positions, radio, groups, previous)
  }
}

fn add_members(
  edit by_name: Map<Text, Zone>,
  name: Str,
  members: [read Channel],
  radio: Radio,
  previous: Map<Text, Place>,
) {
  proved require are_named(by_name, previous) and members.all_distinct(channel => channel.key)
  proved require every channel in members {
    channel.zone == name
      and (not radio.is_kept or not channel.is_shared or previous.has(channel.key))
  }

  claim are_named(by_name, previous)
  claim every zone: Text {
    every key: Text {
      has_key(by_name, zone, key) == (has_key(old by_name, zone, key) or shares(members, zone, key))
    }
  }

  claim every positions: Positions {
    allow_all(by_name, positions)
      == (allow_all(old by_name, positions) and suit_part(positions, members, radio, previous))
  }

  edit zone = by_name.get_or_insert(name, Zone.new(name))
  zone.add(members, radio.is_kept, previous)
  zone.fix(members, radio.fixed)
}
