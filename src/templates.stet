// Reads an agency's template, which has a line for each zone and each channel:
//
//     zone Interop
//       shared IOP 1
//       channel Fire Staging
//       at 16 channel Mayday
import unicode
import ./channels { Channel, Position, Positions, positions_per_zone }

pub type Template {
  pub readonly channels: List<Channel>,  // in the order that they were written in
  pub readonly fixed: Positions,         // for those whose lines start with `at`
}
  claim @channels.all_distinct(channel => channel.key)
  claim every channel in @channels { @channels.count(other => other.zone == channel.zone) <= 16 }
  claim are_fixed_apart(@channels, @fixed)

// No two channels are fixed at one position of a zone.
pub spec fn are_fixed_apart(listed: [Channel], fixed: Positions) -> Bool {
  every ours in listed {
    every other in listed {
      if fixed.has(ours.key) and other.zone == ours.zone and other.key != ours.key {
        fixed.get(other.key) != fixed.get(ours.key)
      }
    }
  }
}

// Why a template can't be used, whatever the other agencies' templates say.
pub type Flaw =
  | unknown_line(line: Int)
  | bad_at(line: Int)
  | misplaced_comment(line: Int)
  | bad_name(line: Int)
  | outside_zone(line: Int)
  | repeated_zone(line: Int, name: Text)
  | repeated_channel(line: Int, name: Text)
  | repeated_position(line: Int, position: Position)
  | crowded_zone(name: Text, count: Int)
  | no_channels

pub fn Flaw.message(self) -> Text {
  match self {
    :unknown_line(line) => "line {line}: expected zone, shared or channel, and then a name"
    :bad_at(line) => "line {line}: expected a position from 1 to {positions_per_zone} after at, and then shared or channel"
    :misplaced_comment(line) => "line {line}: a comment needs a line of its own"
    :bad_name(line) => "line {line}: the name is missing or has a control character"
    :outside_zone(line) => "line {line}: a channel has to come after a zone line"
    :repeated_zone(line, name) => "line {line}: zone \"{name}\" is already in the template"
    :repeated_channel(line, name) => "line {line}: \"{name}\" is already in the template"
    :repeated_position(line, position) =>
      "line {line}: another channel in this zone is already fixed at {position}"
    :crowded_zone(name, count) =>
      "zone \"{name}\" has {count} channels, and the knob has {positions_per_zone} positions"
    :no_channels => "the template has no channels"
  }
}

type Keyword = zone | shared | channel

// Pasted text can end its lines in other ways. Taken for a space, one of those would join two lines
// into one name.
fn with_line_feeds(text: Str) -> Text {
  var plain = ""
  for char in text.replace("\r\n", "\n").chars {
    is_break = char is '\r' | '\u{b}' | '\u{c}' | '\u{85}' | '\u{2028}' | '\u{2029}'
    plain.push_char(if is_break { '\n' } else { char })
  }

  plain
}

// Taken for part of a name, a comment would split a talkgroup. But "TAC #2" is a name.
fn has_comment(name: Str) -> Bool {
  channels.as_seen(name).words().any(word => {
    rest = word.strip_prefix("#") else return false
    not (rest.chars.first() is some(next) and unicode.is_digit(next))
  })
}

// Reads the start of a line such as "at 16 channel Mayday".
fn position_after_at(words: [Str]) -> Position? {
  [_, digits, keyword, ..] = words else return none
  if Keyword.from_name(keyword.lower_ascii()) is not some(:shared | :channel) { return none }
  Position.of(try digits.parse_digits(10))
}

pub fn parse(text: Str) -> Template {
  var listed = List<Channel>(), zone_keys = Set<Text>(), channel_keys = Set<Text>()
  var fixed = Positions(), fixed_places = Set<(Text, Position)>()
  var current_zone: Text? = none
  for index, content in with_line_feeds(text).lines() {
    invariant listed.all_distinct(channel => channel.key)
    invariant every channel in listed { channel_keys.has(channel.key) }
    invariant are_fixed_apart(listed, fixed) and every key, _ in fixed { channel_keys.has(key) }
    invariant every channel in listed {
      if fixed.get(channel.key) is some(position) { fixed_places.has((channel.zone, position)) }
    }

    line = index + 1
    words = unicode.words(content)
    if words.is_empty() or words[0].starts_with("#") { continue }
    var fixed_at: Position? = none, rest = words[..]
    if words[0].lower_ascii() == "at" {
      fixed_at = position_after_at(words) else fail Flaw.bad_at(line)
      rest = words[2..]
    }

    keyword = Keyword.from_name(rest[0].lower_ascii()) else fail Flaw.unknown_line(line)
    name = rest[1..].join(" ")
    if has_comment(name) { fail Flaw.misplaced_comment(line) }
    if not channels.is_valid_name(name) { fail Flaw.bad_name(line) }

    match keyword {
      :zone => {
        if not zone_keys.add(channels.strict_key(name)) { fail Flaw.repeated_zone(line, name) }
        current_zone = name
      }
      :shared | :channel => {
        zone = current_zone else fail Flaw.outside_zone(line)
        channel = Channel(name, zone, is_shared: keyword == :shared)
        if not channel_keys.add(channel.key) { fail Flaw.repeated_channel(line, name) }
        if fixed_at is some(position) {
          if not fixed_places.add((zone, position)) { fail Flaw.repeated_position(line, position) }
          fixed[channel.key] = position
        }

        listed.push(channel)
      }
    }
  }

  // An empty file is more likely a save that failed than an agency that wants blank radios.
  if listed.is_empty() { fail Flaw.no_channels }
  check_zone_sizes(listed)
  Template { channels: listed, fixed }
}

fn check_zone_sizes(listed: [Channel]) {
  claim if succeeds {
    every channel in listed { listed.count(other => other.zone == channel.zone) <= 16 }
  }

  for zone, members in listed.group_by(channel => channel.zone) {
    if members.size > positions_per_zone { fail Flaw.crowded_zone(zone, members.size) }
  }
}
