fn zone_of(count: Size) -> Text {
  "zone A\n" + List.filled_by(count, number => "channel {number}\n").join("")
}

test "channels are read in order, each with its zone" {
  text =
    "# Fire\nzone Interop\n  shared IOP 1\n\n  channel Staging #2\nzone Main\n  channel Dispatch"
  expect parse(text).channels == [
    Channel("IOP 1", "Interop", true),
    Channel("Staging #2", "Interop", false),
    Channel("Dispatch", "Main", false),
  ]
}

test "a file from a Windows editor, with tabs and capitals, reads the same" {
  expect parse("\u{feff}ZONE\tMutual  Aid \r\n\tShared IOP\t1\r\n").channels
    == [Channel("IOP 1", "Mutual Aid", true)]
}

test "a line that ends in a bare carriage return doesn't swallow the next" {
  expect parse("zone Z\nchannel Staging\rshared IOP 1\n# spare\rchannel Rehab\n").channels
    == [Channel("Staging", "Z", false), Channel("IOP 1", "Z", true), Channel("Rehab", "Z", false)]
}

type Line = zone | shared | channel | comment | blank

// Every way that Unicode has to end a line.
table Ending          | text: Str {
  line_feed           | "\n"
  windows             | "\r\n"
  carriage_return     | "\r"
  vertical_tab        | "\u{b}"
  form_feed           | "\u{c}"
  next_line           | "\u{85}"
  line_separator      | "\u{2028}"
  paragraph_separator | "\u{2029}"
}

test "every channel that's written is read, whatever is around it" (lines: [(Line, Ending); 60]) {
  var text = "zone Z\n", zone = "Z", expected = List<Channel>()
  for number, (line, ending) in lines {
    is_full = expected.count(channel => channel.zone == zone) == 16
    if line == :zone or is_full {
      zone = "Z {number}"
      text.add("zone {zone}{ending.text}")
    }

    match line {
      :shared | :channel => {
        text.add("{line.name} C {number}{ending.text}")
        expected.push(Channel("C {number}", zone, is_shared: line == :shared))
      }
      :comment => text.add("# channel C {number}{ending.text}")
      :blank => text.add(ending.text)
      :zone => {}
    }
  }

  if expected.is_empty() {
    expect parse(text) fails Flaw.no_channels
  } else {
    expect parse(text).channels == expected
  }
}

test "a flaw has the number of its line, however the lines end" {
  lines = ["zone A", "", "channel B", "oops", ""]
  expect parse(lines.join(each(Ending.all).text)) fails Flaw.unknown_line(4)
}

test "a zone holds sixteen channels and no more" {
  expect parse(zone_of(16)).channels.size == 16
  expect parse(zone_of(17)) fails Flaw.crowded_zone("A", 17)
}

expect parse("zone A\nchanel B") fails Flaw.unknown_line(2)
expect parse("zone A\n\nshared") fails Flaw.bad_name(3)
expect parse("zone A\u{0}") fails Flaw.bad_name(1)
expect parse("channel B") fails Flaw.outside_zone(1)
expect parse("zone A\nchannel B\nzone a") fails Flaw.repeated_zone(3, "a")
expect parse("zone A\nchannel B\nzone C\nshared b") fails Flaw.repeated_channel(4, "b")
expect parse(each("", "# nothing yet", "zone A")) fails Flaw.no_channels

test "any text is either read or refused" (text: Text) {
  _ = parse("zone A\nchannel {text}") catch flaw {
    expect not flaw.message().is_empty()
    return
  }
}

// Words with a number sign in or near them, and whether a reader would take each to begin a remark.
table Word      | text: Str    | is_remark: Bool {
  plain         | "TAC"        | false
  number        | "2"          | false
  numbered      | "#2"         | false
  numbered_more | "#2nd"       | false
  other_script  | "#\u{662}"   | false
  hidden_inside | "#\u{200b}2" | false
  sign_inside   | "Ops#A"      | false
  sign_last     | "C#"         | false
  after_dash    | "-#A"        | false
  sign_alone    | "#"          | true
  remark        | "#day"       | true
  doubled       | "##2"        | true
  before_dash   | "#-2"        | true
  hidden_before | "\u{200b}#a" | true
}

test "a line is refused just if one of its words begins a remark" (more: List<Word>, skipped: u8) {
  keyword = each("zone", "shared", "CHANNEL")
  space = each(" ", "\t", "\u{a0}")
  words = more.first_items(2) + [each(Word.all)] + more.last_items(1)
  name = words.map(word => word.text)
  text = "zone Z\n{"# a # b\n".repeat(skipped)}{keyword} {name.join(space)}\nchannel Last\n"
  first = parse(text).channels[0] catch flaw {
    expect words.any(word => word.is_remark)
    expect flaw.message() == "line {Int(skipped) + 2}: a comment needs a line of its own"
    return
  }

  expect not words.any(word => word.is_remark)
  expect (if keyword == "zone" { first.zone } else { first.name }) == name.join(" ")
}

test "a line that starts with at fixes its channel, and is otherwise read as usual" {
  position = each(1..=16)
  start = "{each("at", "AT", "aT")}{each(" ", "\t ")}{each("", "0", "0".repeat(30))}{position}"
  keyword = each("shared", "Channel")
  template = parse("zone Z\nchannel First\n  {start} {keyword} IOP 1\nchannel Last\n")
  expect template.fixed == Map.of_pairs([("iop1", Position(position))])
  expect template.channels
    == parse("zone Z\nchannel First\n{keyword} IOP 1\nchannel Last\n").channels
}

test "an at anywhere else is part of a name" {
  template = parse("zone at 3\nchannel Meet at 5\nshared at 5 channel B\n# at 17\n")
  expect template.fixed.is_empty()
  expect template.channels
    == [Channel("Meet at 5", "at 3", false), Channel("at 5 channel B", "at 3", true)]
}

test "a position is 1 to 16, in the digits 0 to 9" {
  digits = each(
    "0",
    "00",
    "17",
    "-1",
    "+5",
    "5.0",
    "5,",
    "1_0",
    "0x5",
    "five",
    "\u{665}",
    "\u{ff15}",
    "261",
    "18446744073709551621",
  )
  expect parse("zone Z\n\nat {digits} channel A") fails Flaw.bad_at(3)
}

test "any other line that starts with at is refused, with its number" {
  line = each(
    "at",
    "at 5",
    "at 5 A",
    "at channel A",
    "at 5 zone Y",
    "at 5 at 6 channel A",
    "at 5 # spare",
    "at5 channel A",
    "at 5 channel",
    "at 5 shared A # calling",
    "at 5 channel B",
  )

  _ = parse("zone Z\nchannel B\n{line}\n") catch flaw {
    expect flaw.message().starts_with("line 3: ")
    return
  }

  panic("the line was read")
}

expect parse("at 5 channel A") fails Flaw.outside_zone(1)

test "a position can be fixed once in each zone" {
  text = "zone Y\nat 3 channel A\nzone Z\nat 3 {each("shared", "channel")} B\n"
  expect parse(text).fixed.size == 2
  expect parse("{text}at 03 {each("shared", "channel")} C") fails Flaw.repeated_position(5, 3)
}
