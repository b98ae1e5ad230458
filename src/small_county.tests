// A county that's small enough to try every way of placing its shared talkgroups.
//
// It has two zones and six talkgroups, T0 to T5. In each zone, every agency also carries thirteen
// that the state's layout holds at positions 4 to 16. That leaves the six just positions 1 to 3.
//
// This is a model of the rules, so it mustn't use the code that places talkgroups.
import random
import ./layouts { County }
import ./samples { county_of, template_text }
import ./templates { Template }

const zones: [Str] = ["Y", "Z"]
pub const talkgroup_count = 6

pub fn at_first() -> County {
  listed = zones.map(zone => {
    "{zone}: " + List.filled_by(13, at => "*{zone}{at}={at + 4}").join(" ")
  })

  county_of([("state", listed.join(" ")[..])])
}

// One of the six, as an agency carries it. In a template it only has a position if it's fixed.
pub data Entry { number: Size, zone: Text, position: Int? = none }

fn number_of(name: Str) -> Size? { Size.of(try (try name.strip_prefix("T")).to_int()) }

pub fn entries_of(county: County, agency: Str) -> List<Entry> {
  layout = county.layouts.get(agency) else return []
  layout.slots.filter_map(slot => {
    Entry {
      number: try number_of(slot.channel.name),
      zone: slot.channel.zone,
      position: slot.position,
    }
  })
}

// What the staff have written. A mistaken template lists one of the state's in the wrong zone.
pub data Draft {
  entries: List<Entry>,
  is_mistaken: Bool,
  own: Map<Text, Int> = Map(),  // where it fixes a channel of its own, by zone
}

pub fn Draft.template(self) -> Template {
  var short = ""
  for zone in zones {
    short.add(" {zone}:")
    for entry in @entries {
      if entry.zone != zone { continue }
      short.add(" *T{entry.number}")
      if entry.position is some(position) { short.add("@{position}") }
    }

    if @own.get(zone) is some(position) { short.add(" own{zone}@{position}") }
    for at in 1..13 { short.add(" *{zone}{at}") }
    short.add(if not @is_mistaken { " *{zone}0" } else if zone == "Y" { " *Z0" } else { " *Y0" })
  }

  templates.parse(template_text(short)) catch _ { panic("the template is well formed") }
}

// The templates, and the zone that the staff have agreed on for each talkgroup.
pub data Staff {
  drafts: Map<Text, Draft> = Map(),
  homes: List<Text> = ["Z", "Z", "Z", "Z", "Z", "Y"],
  state_plan: List<Int> = [1, 2, 3, 1, 2, 3],
}

pub fn Staff.all_templates(self) -> Map<Text, Template> {
  Map.of_pairs(@drafts.map((agency, draft) => (agency, draft.template())))
}

// Makes the edits that one rebuild sees. Most of them change several templates.
pub fn Staff.make_edits(edit self, edit rng: random.Rng) {
  chosen = rng.below(talkgroup_count)
  kind = rng.below(4)
  if kind == 0 {
    @homes[chosen] = if @homes[chosen] == "Z" { "Y" } else { "Z" }
  }

  for agency in ["ems", "fire", "parks", "sheriff"] {
    var numbers: List<Int> = @drafts.get(agency)?.entries.map(entry => Int(entry.number)) else []
    match kind {
      0 => if rng.below(8) == 0 { continue }  // Now and then an agency misses a change of zone.
      1 => if rng.below(4) > 0 { numbers.insert(0, chosen) }
      else => if rng.below(2) == 0 {
        numbers = List.filled_by(1 + rng.below(3), _ => rng.below(talkgroup_count))
      }
    }

    var entries = List<Entry>()
    for number in numbers {
      if entries.count(entry => entry.zone == @homes[number]) < 3 {
        entries.push_unique(Entry { number, zone: @homes[number] })
      }
    }

    @drafts[agency] = Draft { entries, is_mistaken: rng.below(8) == 0 }
    if rng.below(16) == 0 { _ = @drafts.swap_remove(agency) }
  }
}

// Follows `make_edits`, and puts `at` on some lines. Agencies mostly fix a talkgroup where the
// state's plan has it, and one talkgroup's place in the plan may have changed.
pub fn Staff.fix_positions(edit self, edit rng: random.Rng) {
  @state_plan[rng.below(talkgroup_count)] = 1 + rng.below(3)
  for _, edit draft in @drafts {
    // One that `make_edits` passed over stays as it was.
    if not draft.own.is_empty() or draft.entries.any(entry => entry.position is not none) {
      continue
    }

    for zone in zones {
      var taken = Set<Int>(), count = 0
      for edit entry in draft.entries {
        if entry.zone != zone { continue }
        count += 1
        position = if rng.below(6) == 0 { 1 + rng.below(3) } else { @state_plan[entry.number] }
        if rng.below(3) == 0 and taken.add(position) { entry.position = position }
      }

      position = 1 + rng.below(3)
      if count < 3 and rng.below(4) == 0 and taken.add(position) { draft.own[zone] = position }
    }
  }
}

// Returns every list of six positions that works, if these agencies carry their drafts and the
// others keep their layouts.
pub fn Staff.ways(self, used: [Text], previous: County) -> List<List<Int>> {
  if used.any(agency => @drafts[agency].is_mistaken) { return [] }
  var radios = used.map(agency => copy @drafts[agency].entries)
  for agency, _ in previous.layouts {
    if not used.has(agency) { radios.push(entries_of(previous, agency)) }
  }

  all = radios.flat_map(radio => copy radio)
  if all.any(a => all.any(b => a.number == b.number and a.zone != b.zone)) { return [] }

  var found = List<List<Int>>()
  for code in 0..Int(3).pow(talkgroup_count) {
    way = List.filled_by(talkgroup_count, number => code / Int(3).pow(number) % 3 + 1)
    if radios.all(radio => suits(way, radio))
        and used.all(agency => @drafts[agency].has_room(way)) {
      found.push(way)
    }
  }

  found
}

// None of the talkgroups that it carries is where it fixes a channel of its own.
fn Draft.has_room(self, way: [Int]) -> Bool {
  @entries.all(entry => @own.get(entry.zone) != way[entry.number])
}

fn suits(way: [Int], radio: [Entry]) -> Bool {
  radio.all(a => {
    (a.position is none or a.position == way[a.number])
      and radio.all(b => a.number == b.number or a.zone != b.zone or way[a.number] != way[b.number])
  })
}

// Whether a fixed position contradicts just one other, or just one that's in a kept layout.
pub fn Staff.has_direct_clash(self, used: [Text], previous: County) -> Bool {
  listed = used.flat_map(agency => copy @drafts[agency].entries)
  fixed = listed.filter(entry => entry.position is not none)
  kept = previous.layouts.keys().filter(agency => not used.has(agency))
  pinned = fixed + kept.flat_map(agency => entries_of(previous, agency))
  for a in fixed {
    for b in pinned {
      if a.zone != b.zone { continue }
      if a.number == b.number and a.position != b.position { return true }
      if a.number != b.number
          and a.position == b.position
          and used.any(agency => @drafts[agency].carries(a) and @drafts[agency].carries(b)) {
        return true
      }
    }
  }

  used.any(agency => {
    draft = @drafts[agency]
    pinned.any(entry => draft.carries(entry) and draft.own.get(entry.zone) == entry.position)
  })
}

// Whether other agencies' kept layouts have two of this agency's talkgroups at one position.
pub fn Staff.has_held_pair(self, agency: Str, used: [Text], previous: County) -> Bool {
  kept = previous.layouts.keys().filter(other => other != agency and not used.has(other))
  held = kept.flat_map(other => entries_of(previous, other))
  ours = held.filter(entry => @drafts[agency].carries(entry))
  ours.any(
    a => ours.any(b => a.number != b.number and a.zone == b.zone and a.position == b.position)
  )
}

fn Draft.carries(self, wanted: Entry) -> Bool {
  @entries.any(entry => entry.number == wanted.number and entry.zone == wanted.zone)
}
