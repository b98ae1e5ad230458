// Short ways to write templates and layouts in tests. A word that ends in a colon starts a zone,
// and a name that starts with * is shared.
import ./channels { Channel, Position }
import ./layouts { County, Layout, Slot }
import ./templates { Template }

// "Interop: *A b" has the shared talkgroup A and the agency's own channel b, and "b@3" fixes it.
pub fn template_text(short: Str) -> Text {
  var text = ""
  for whole in short.words() {
    (word, position) = whole.cut('@')
    if position is some(digits) { text.add("at {digits} ") }
    if word.strip_suffix(":") is some(zone) {
      text.add("zone {zone}\n")
    } else if word.strip_prefix("*") is some(name) {
      text.add("shared {name}\n")
    } else {
      text.add("channel {word}\n")
    }
  }

  text
}

pub fn templates_of(agencies: [(Str, Str)]) -> Map<Text, Template> {
  var parsed = Map<Text, Template>()
  for (agency, short) in agencies {
    parsed[agency] = templates.parse(template_text(short)) catch flaw { panic("{flaw.message()}") }
  }

  parsed
}

// "Interop: *A=3 b=1" also gives their positions.
pub fn layout_of(short: Str) -> Layout {
  var slots = List<Slot>(), zone = ""
  for word in short.words() {
    if word.strip_suffix(":") is some(name) {
      zone = name
      continue
    }

    (name, some(digits)) = word.cut('=') else panic("a channel needs a position")
    position = Position(digits.to_int() else panic("a position is a number"))
    channel = Channel(name.trim_prefix("*"), zone, is_shared: name.starts_with("*"))
    slots.push(Slot { channel, position })
  }

  Layout.of(slots) else panic("the sample repeats a channel or a position")
}

pub fn layouts_of(agencies: [(Str, Str)]) -> Map<Text, Layout> {
  var all = Map<Text, Layout>()
  for (agency, short) in agencies { all[agency] = layout_of(short) }
  all
}

pub fn county_of(agencies: [(Str, Str)]) -> County {
  County.of(layouts_of(agencies)) catch _ { panic("the sample's layouts disagree") }
}

// Lets pairs that were built at run time be passed where written ones are.
pub fn borrowed(pairs: [(Text, Text)]) -> List<(Str, Str)> {
  pairs.map(pair => (pair.0[..], pair.1[..]))
}

// Returns the shared talkgroups T`first` to T`last`.
pub fn talkgroups(first: Int, last: Int) -> Text {
  List.filled_by(last - first + 1, offset => "*T{first + offset}").join(" ")
}
