// Finds what a rebuild changed for the people who carry an agency's radios.
import ./channels { Channel }
import ./layouts { Layout, Place }

// `from` is none for a channel that was added, and `to` for one that was removed.
pub data Move { channel: Channel, from: Place?, to: Place? }

pub fn between(before: Layout, after: Layout) -> List<Move> {
  was = places(before)
  now = places(after)
  var found = List<Move>()
  for slot in after.slots {
    from = was.get(slot.channel.key)
    if from != slot.place() {
      found.push(Move { channel: slot.channel, from, to: slot.place() })
    }
  }

  for slot in before.slots {
    if now.has(slot.channel.key) { continue }
    found.push(Move { channel: slot.channel, from: slot.place(), to: none })
  }

  found
}

fn places(layout: Layout) -> Map<Text, Place> {
  Map.of(layout.slots, slot => (slot.channel.key, slot.place()))
}

pub fn describe(place: Place?) -> Text {
  if place is some(at) { "{at.zone}/{at.position}" } else { "none" }
}
