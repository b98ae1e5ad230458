// Gives every shared talkgroup in the county one position, and moves as few as it can.
import ./channels { Channel, Position }
import ./knob_search { NoPositions }
import ./layouts { County, Place }
import ./templates { Template }
import ./zones { Zone }

// How one agency lists a channel.
pub data Listing { agency: Text, channel: Channel }

// Why some templates can't all be used.
pub type Obstacle =
  | disagreement(List<Listing>)  // Every listing of a talkgroup whose zone or sharing differs.
  | no_positions(zone: Text, reason: NoPositions)

// What an agency's radios are to carry. A kept layout isn't rebuilt, so nothing in it can move.
type Radio { agency: Str, channels: List<read Channel>, is_kept: Bool }
  claim @channels.all_distinct(channel => channel.key)

// Returns each shared talkgroup's position, by its key. The accepted agencies are to carry their
// templates, and the others their previous layouts.
pub fn place(
  all_templates: Map<Text, Template>,
  accepted: Set<Text>,
  previous: County,
) -> Map<Text, Position> {
  var radios = List<Radio>()
  for agency, layout in previous.layouts {
    if accepted.has(agency) { continue }
    var carried = List<read Channel>()
    for slot in layout.slots { carried.push(slot.channel) }
    radios.push(Radio { agency, channels: carried, is_kept: true })
  }

  for agency, template in all_templates {
    if not accepted.has(agency) { continue }
    var carried = List<read Channel>()
    for channel in template.channels { carried.push(channel) }
    radios.push(Radio { agency, channels: carried, is_kept: false })
  }

  if disputed_key(radios) is some(key) { fail Obstacle.disagreement(listings_of(key, radios)) }

  var positions = Map<Text, Position>()
  for name, zone in shared_zones(radios, previous.shared_places()) {
    found = zone.solve() catch reason { fail Obstacle.no_positions(name, reason) }
    for key, index in zone.indexes { positions[key] = found[index] }
  }

  positions
}

fn disputed_key(radios: [Radio]) -> Text? {
  var first_seen = Map<Str, read Channel>()
  for radio in radios {
    for channel in radio.channels {
      if channel.conflicts_with(first_seen.get_or_insert(channel.key, channel)) {
        return channel.key
      }
    }
  }

  none
}

fn listings_of(key: Str, radios: [Radio]) -> List<Listing> {
  radios.filter_map(radio => {
    channel = try radio.channels.first_where(each => each.key == key)
    Listing { agency: radio.agency, channel }
  })
}

fn shared_zones(radios: [Radio], previous: Map<Text, Place>) -> Map<Text, Zone> {
  var by_name = Map<Text, Zone>()
  for radio in radios {
    for name, members in radio.channels.group_by(channel => channel.zone) {
      if members.any(channel => channel.is_shared) {
        by_name.get_or_insert(name, Zone.new(name)).add(members, radio.is_kept, previous)
      }
    }
  }

  by_name
}
