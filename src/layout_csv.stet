// A layout as a CSV file, for the radio's programming software and for the next rebuild.
import csv
import ./channels { Channel, Position }
import ./layouts { Layout, Slot }

const header: List<Text> = ["zone", "position", "channel", "shared"]

spec fn is_row_of(row: [Text], slot: Slot) -> Bool {
  row.size == 4
    and row[0] == slot.channel.zone
    and row[1] == signed_decimal(slot.position)
    and row[2] == slot.channel.name
    and row[3] == if slot.channel.is_shared { "yes" } else { "no" }
}

// Below its header, the table has a row for each slot, and no more rows than that.
spec fn lists_slots(table: [List<Text>], slots: [Slot]) -> Bool {
  table.size == 1 + slots.size and table[0] == header and every slot in slots {
    any row in table[1..] { is_row_of(row, slot) }
  }
}

pub fn encode(layout: Layout) -> Text {
  // The text is CSV that has all of the layout's slots.
  claim lists_slots(csv.rows(result, ','), layout.slots)

  to_csv(table_of(layout))
}

fn table_of(layout: Layout) -> List<List<Text>> {
  claim lists_slots(result, layout.slots)
  claim every row in result { row.size == 4 }

  var table: List<List<Text>> = [header]
  for slot in in_order(layout.slots) {
    sharing = if slot.channel.is_shared { "yes" } else { "no" }
    table.push([slot.channel.zone, "{slot.position}", slot.channel.name, sharing])
  }

  table
}

// Zones are in the template's order, and each zone's channels in the knob's.
fn in_order(slots: [Slot]) -> List<Slot> {
  claim is_permutation(result, slots)

  var zone_numbers = Map<Str, Int>()
  for slot in slots {
    _ = zone_numbers.get_or_insert(slot.channel.zone, zone_numbers.size)
  }

  slots.sorted_by(slot => (zone_numbers[slot.channel.zone], slot.position))
}

fn to_csv(table: [List<Text>]) -> Text {
  proved require every row in table { row.size == 4 }
  claim csv.rows(result, ',') == table

  var writer = csv.Writer.for_programs(',', line_ending: :lf)
  for at, row in table {
    spec before = writer.pending_text()
    writer.write_row(row)
    proof csv.written_table_grows(writer.pending_text(), before, table, at, writer)
  }

  proof csv.written_table_reads_back(writer.pending_text(), table, ',', false)
  writer.take_text()
}

pub type Damage = bad_header | bad_row(line: Int) | repeat

pub Damage is Shown {
  fn text(self) -> LogLine {
    match self {
      :bad_header => "it doesn't begin with a layout's header"
      :bad_row(line) => "line {line} isn't a row of a layout"
      :repeat => "it has a channel or a position twice"
    }
  }
}

pub fn decode(text: Str) -> Layout {
  var reader = csv.named_reader(text, ',') catch _ { fail Damage.bad_header }
  if reader.names != header { fail Damage.bad_header }
  var slots = List<Slot>()
  while reader.next() catch e { fail Damage.bad_row(e.line) } {
    slots.push(slot_of(reader.row) else fail Damage.bad_row(reader.line))
  }

  Layout.of(slots) else fail Damage.repeat
}

fn slot_of(row: [Text]) -> Slot? {
  [zone, digits, name, sharing] = row else return none
  if not channels.is_valid_name(zone) or not channels.is_valid_name(name) { return none }
  if sharing != "yes" and sharing != "no" { return none }
  position = try Position.of(try digits.to_int())
  Slot { channel: Channel(name, zone, is_shared: sharing == "yes"), position }
}
