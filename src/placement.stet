// Gives every shared talkgroup in the county one position, and moves as few as it can.
import ./channels { Channel, Position }
import ./knob_search { NoPositions, Talkgroup }
import ./layouts { County, Place }
import ./templates { Template }

// How many dead ends a search may meet. A count, unlike a time limit, gives the same answer on
// every machine.
const patience_per_search = 20_000

// How one agency lists a channel.
pub data Listing { agency: Text, channel: Channel }

// Why some templates can't all be used.
pub type Obstacle =
  | disagreement(List<Listing>)  // Every listing of a talkgroup whose zone or sharing differs.
  | no_positions(zone: Text, reason: NoPositions)

// What an agency's radios are to carry. A kept layout isn't rebuilt, so nothing in it can move.
data Radio { agency: Str, channels: List<read Channel>, is_kept: Bool }

// Returns each shared talkgroup's position, by its key. The accepted agencies are to carry their
// templates, and the others their previous layouts.
pub fn place(
  all_templates: Map<Text, Template>,
  accepted: Set<Text>,
  previous: County,
) -> Map<Text, Position> {
  var radios = List<Radio>()
  for agency, layout in previous.layouts {
    if accepted.has(agency) { continue }
    var carried = List<read Channel>()
    for slot in layout.slots { carried.push(slot.channel) }
    radios.push(Radio { agency, channels: carried, is_kept: true })
  }

  for agency, template in all_templates {
    if not accepted.has(agency) { continue }
    var carried = List<read Channel>()
    for channel in template.channels { carried.push(channel) }
    radios.push(Radio { agency, channels: carried, is_kept: false })
  }

  if disputed_key(radios) is some(key) { fail Obstacle.disagreement(listings_of(key, radios)) }

  var positions = Map<Text, Position>()
  for name, zone in shared_zones(radios, previous.shared_places()) {
    found = zone.solve() catch reason { fail Obstacle.no_positions(name, reason) }
    for key, index in zone.indexes { positions[key] = found[index] }
  }

  positions
}

fn disputed_key(radios: [Radio]) -> Text? {
  var first_seen = Map<Str, read Channel>()
  for radio in radios {
    for channel in radio.channels {
      if channel.conflicts_with(first_seen.get_or_insert(channel.key, channel)) {
        return channel.key
      }
    }
  }

  none
}

fn listings_of(key: Str, radios: [Radio]) -> List<Listing> {
  radios.filter_map(radio => {
    channel = try radio.channels.first_where(each => each.key == key)
    Listing { agency: radio.agency, channel }
  })
}

// One zone's shared talkgroups, across the county.
data Zone {
  indexes: Map<Text, Size> = Map(),  // by key
  talkgroups: List<Talkgroup> = [],
  carrier_counts: List<Int> = [],
  has_changed_zone: List<Bool> = [],
}

fn shared_zones(radios: [Radio], previous: Map<Text, Place>) -> Map<Text, Zone> {
  var zones = Map<Text, Zone>()
  for radio in radios {
    for name, members in radio.channels.group_by(channel => channel.zone) {
      if members.any(channel => channel.is_shared) {
        zones.get_or_insert(name, Zone {}).add(members, radio.is_kept, previous)
      }
    }
  }

  zones
}

// Adds the channels that one radio has in this zone.
fn Zone.add(edit self, members: [read Channel], is_kept: Bool, previous: Map<Text, Place>) {
  var together = List<Size>()
  for offset, channel in members {
    if not channel.is_shared { continue }
    index = @indexes.get_or_insert(channel.key, @talkgroups.size)
    if index == @talkgroups.size {
      wanted = previous.get(channel.key)?.position else Position(offset + 1)
      is_new = not previous.has(channel.key)
      @talkgroups.push(Talkgroup { wanted, is_new, is_held: false, neighbors: [] })
      @carrier_counts.push(0)
      @has_changed_zone.push(previous.get(channel.key) is some(was) and was.zone != channel.zone)
    }

    @carrier_counts[index] += 1
    if is_kept { @talkgroups[index].is_held = true }
    for other in together {
      @talkgroups[index].neighbors.push_unique(other)
      @talkgroups[other].neighbors.push_unique(index)
    }

    together.push(index)
  }
}

fn Zone.solve(self) -> List<Position> {
  var patience: Size = patience_per_search
  unmoved = @talkgroups.map(each => Talkgroup { ..each, is_held: not each.is_new })
  knob_search.find(unmoved, edit patience) catch _ { @solve_by_moving() }
}

// Starts from any answer, and then holds one talkgroup after another where it was, if the rest
// still fit. Those that most agencies carry go first, since moving one reprograms all their radios.
// But those that come from another zone go last, since people have to learn them again anyway.
fn Zone.solve_by_moving(self) -> List<Position> {
  var talkgroups = copy @talkgroups, patience: Size = patience_per_search
  var best = knob_search.find(talkgroups, edit patience)
  patience = patience_per_search
  turns = @indexes.values().sorted_by(index => (@has_changed_zone[index], -@carrier_counts[index]))
  for index in turns {
    if talkgroups[index].is_new or talkgroups[index].is_held { continue }
    talkgroups[index].is_held = true
    if best[index] == talkgroups[index].wanted { continue }
    best = knob_search.find(talkgroups, edit patience) catch _ {
      talkgroups[index].is_held = false
      continue
    }
  }

  best
}
