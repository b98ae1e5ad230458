// A layout as a CSV file, for the radio's programming software and for the next rebuild.
import csv
import ./channels { Channel, Position }
import ./layouts { Layout, Slot }

const header: List<Text> = ["zone", "position", "channel", "shared"]

// Zones are in the template's order, and each zone's channels in the knob's.
pub fn encode(layout: Layout) -> Text {
  var writer = csv.Writer.for_programs(',', line_ending: :lf)
  writer.write_row(header)
  for zone, slots in layout.slots.group_by(slot => slot.channel.zone) {
    for slot in slots.sorted_by(slot => slot.position) {
      sharing = if slot.channel.is_shared { "yes" } else { "no" }
      writer.write_row([zone, "{slot.position}", slot.channel.name, sharing])
    }
  }

  writer.take_text()
}

pub type Damage = bad_header | bad_row(line: Int) | repeat

pub Damage is Shown {
  fn text(self) -> LogLine {
    match self {
      :bad_header => "it doesn't begin with a layout's header"
      :bad_row(line) => "line {line} isn't a row of a layout"
      :repeat => "it has a channel or a position twice"
    }
  }
}

pub fn decode(text: Str) -> Layout {
  var reader = csv.named_reader(text, ',') catch _ { fail Damage.bad_header }
  if reader.names != header { fail Damage.bad_header }
  var slots = List<Slot>()
  while reader.next() catch e { fail Damage.bad_row(e.line) } {
    slots.push(slot_of(reader.row) else fail Damage.bad_row(reader.line))
  }

  Layout.of(slots) else fail Damage.repeat
}

fn slot_of(row: [Text]) -> Slot? {
  [zone, digits, name, sharing] = row else return none
  if not channels.is_valid_name(zone) or not channels.is_valid_name(name) { return none }
  if sharing != "yes" and sharing != "no" { return none }
  position = try Position.of(try digits.to_int())
  Slot { channel: Channel(name, zone, is_shared: sharing == "yes"), position }
}
