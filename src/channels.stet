// What templates and layouts are both made of.
import unicode

pub const positions_per_zone = 16

pub type Position = Int where 1 <= it <= positions_per_zone

// A position for each shared talkgroup, by its key.
pub type Positions = Map<Text, Position>

pub type Channel {
  pub readonly name: Text,
  // Two channels are the same one if their keys are equal, however each agency types the name.
  pub readonly key: Text,
  pub readonly zone: Text,
  // Whether it's an interoperability talkgroup, and not one of the agency's own channels.
  pub readonly is_shared: Bool,
}

pub Channel is Equal

pub fn Channel.new(name: Str, zone: Str, is_shared: Bool) -> Channel {
  Channel { name, key: key_of(name), zone, is_shared }
}

// Whether two agencies that list these couldn't have one place for a shared talkgroup.
pub fn Channel.conflicts_with(self, other: Channel) -> Bool {
  @key == other.key and (@is_shared != other.is_shared or (@is_shared and @zone != other.zone))
}

// Leaves out of a name what a reader would take no notice of: case, spacing and invisible marks.
pub fn key_of(name: Str) -> Text {
  var visible = ""
  for char in name.chars {
    if not unicode.is_default_ignorable(char) { visible.push_char(char) }
  }

  unicode.name_key(unicode.words(visible).join(" "))
}

pub fn is_valid_name(name: Str) -> Bool {
  not key_of(name).is_empty() and not name.chars.any(char => char.is_unsafe_to_print())
}

expect key_of("IOP 1") == key_of(" iop\u{a0} 1\u{200b}")
expect key_of("TAC 1 1") != key_of("TAC 11")
expect is_valid_name("Río #2, \"north\"")
expect not is_valid_name(each("", " ", "\u{200b}", "a\nb", "a\u{1b}"))
