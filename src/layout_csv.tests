import ./samples { layout_of }

const top = "zone,position,channel,shared\n"

test "rows are in the template's order of zones, and then in the knob's" {
  expect encode(layout_of("Main: b=10 *X=2 Aid: a=1"))
    == "{top}Main,2,X,yes\nMain,10,b,no\nAid,1,a,no\n"
}

test "any name that a template can have reads back" (
  name: Text,
  zone: Text,
  is_shared: Bool,
  position: Position,
) {
  prefix = each("A", "\"", ",", "=")
  if not channels.is_valid_name(prefix + name) or not channels.is_valid_name(prefix + zone) {
    return
  }

  slot = Slot { channel: Channel(prefix + name, prefix + zone, is_shared), position }
  expect decode(encode(Layout.of([slot]) else panic("one slot can't be a repeat"))).slots == [slot]
}

type ZoneNumber = Int where 0 <= it < 3

test "a layout of any size reads back with all of its slots" (
  drawn: [(ZoneNumber, Position, Text, Bool); 60],
  count: u8,
) {
  var slots = List<Slot>()
  for (zone, position, name, is_shared) in drawn.first_items(count) {
    full_name = "{slots.size} {if channels.is_valid_name(name) { name[..] } else { "" }}"
    slot = Slot { channel: Channel(full_name, ["Z", "z", "A, \"B\""][zone], is_shared), position }
    if Layout.of(slots + [slot]) is not none { slots.push(slot) }
  }

  found = decode(encode(Layout.of(slots) else panic("repeats were left out"))).slots
  expect found.size == slots.size and slots.all(slot => found.has(slot))
}

test "full zones read back" {
  zone = List.filled_by(16, at => "c{at}={at + 1}")
  layout = layout_of("Z: {zone.join(" ")} Y: *{zone.join(" *").replace("c", "T")}")
  expect decode(encode(layout)) == layout
}

test "a file that a spreadsheet has saved again still reads" {
  expect decode("\u{feff}zone,position,channel,shared\r\n\"Z\",3,X,yes\r\n") == layout_of("Z: *X=3")
}

test "a damaged row is refused" {
  row = each("Z,0,X,no", "Z,17,X,no", "Z,one,X,no", "Z,1,,no", ",1,X,no", "Z,1,X,y", "Z,1,X", "\"Z")
  expect decode("{top}{row}\n") fails Damage.bad_row(2)
}

expect decode(each("", "name,phone\n")) fails Damage.bad_header
expect decode("{top}Z,1,X,no\nZ,1,Y,no\n") fails Damage.repeat
