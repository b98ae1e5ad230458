// What templates and layouts are both made of.
import unicode

pub const positions_per_zone = 16

pub type Position = Int where 1 <= it <= positions_per_zone

// Channels' positions, by their keys.
pub type Positions = Map<Text, Position>

pub type Channel {
  pub readonly name: Text,
  // Two channels are the same one if their keys are equal, however each agency types the name.
  pub readonly key: Text,
  pub readonly zone: Text,
  // Whether it's an interoperability talkgroup, and not one of the agency's own channels.
  pub readonly is_shared: Bool,
}

pub Channel is Equal

pub fn Channel.new(name: Str, zone: Str, is_shared: Bool) -> Channel {
  Channel { name, key: channel_key(name), zone, is_shared }
}

// Whether two agencies that list these couldn't have one place for a shared talkgroup.
pub fn Channel.conflicts_with(self, other: Channel) -> Bool {
  @key == other.key and (@is_shared != other.is_shared or (@is_shared and @zone != other.zone))
}

// Leaves out of a text what a reader can't see: invisible marks and the width of its spaces.
pub fn as_seen(text: Str) -> Text {
  var visible = ""
  for char in text.chars {
    if not unicode.is_default_ignorable(char) { visible.push_char(char) }
  }

  unicode.words(visible).join(" ")
}

// Ignores only case and what can't be seen, so zones "Zone 1" and "Zone1" are two.
pub fn strict_key(name: Str) -> Text { unicode.name_key(as_seen(name)) }

// Also ignores the separators inside a name, except that they keep two numbers apart.
fn channel_key(name: Str) -> Text {
  seen = as_seen(name)
  (leading, rest) = unicode.split_prefix_where(seen, is_separator)
  (inside, trailing) = unicode.split_suffix_where(rest, is_separator)
  var joined = copy leading, follows_digit = false, is_parted = false
  for char in inside.chars {
    if is_separator(char) {
      is_parted = true
      continue
    }

    is_digit = unicode.is_digit(char)
    if is_parted and follows_digit and is_digit { joined.push(' ') }
    joined.push_char(char)
    follows_digit = is_digit
    is_parted = false
  }

  joined.add(trailing)
  unicode.name_key(joined)
}

fn is_separator(char: Char) -> Bool { char == ' ' or is_underscore(char) or is_dash(char) }

// The others are its vertical, dashed, wavy and full-width forms.
fn is_underscore(char: Char) -> Bool {
  char is '_' | '\u{fe33}' | '\u{fe34}' | '\u{fe4d}'..='\u{fe4f}' | '\u{ff3f}'
}

// Unicode counts the swung dash and three minus signs as dashes, but puts them in other categories.
fn is_dash(char: Char) -> Bool {
  unicode.category(char) == :dash_punctuation
    or char is '\u{2053}' | '\u{207b}' | '\u{208b}' | '\u{2212}'
}

pub fn is_valid_name(name: Str) -> Bool {
  not as_seen(name).is_empty() and not name.chars.any(char => char.is_unsafe_to_print())
}

expect channel_key("IOP 1") == channel_key(" iop\u{a0} 1\u{200b}")
expect channel_key("TAC 1 1") != channel_key("TAC 11")
expect is_valid_name("Río #2, \"north\"")
expect not is_valid_name(each("", " ", "\u{200b}", "a\nb", "a\u{1b}"))
