import random
import ./samples { borrowed, county_of, layout_of, talkgroups, template_text, templates_of }
import ./small_county { Entry, Staff }

test "an agency's own channels fill the positions around the shared ones" {
  agencies = [("fire", "Z: a *X b *Y Main: c"), ("sheriff", "Z: *Y *X d e f"), ("roads", "Z: g h")]
  expect plan(templates_of(agencies), County.empty()).county == county_of([
    ("fire", "Z: a=1 *X=2 b=3 *Y=4 Main: c=1"),
    ("sheriff", "Z: *Y=4 *X=2 d=1 e=3 f=5"),
    ("roads", "Z: g=1 h=2"),
  ])
}

test "a full zone is used to its last position" {
  own = List.filled_by(15, number => "c{number}").join(" ")
  made = plan(templates_of([("fire", "Z: {own} *X")]), county_of([("ems", "Z: *X=1")]))
  expect made.county.layouts["fire"].slots.map(slot => slot.position)
    == [2, 3, 4, 5, 6, 7, 8, 9, 10, 11, 12, 13, 14, 15, 16, 1]
}

test "a fixed channel has its position, even if it's listed last, and the others fill the rest" {
  agencies = [("fire", "Z: a b *X c@1 d@16 Main: e f@1"), ("sheriff", "Z: g *Y@2 *X h")]
  expect plan(templates_of(agencies), County.empty()).county == county_of([
    ("fire", "Z: a=2 b=4 *X=3 c=1 d=16 Main: e=2 f=1"),
    ("sheriff", "Z: g=1 *Y=2 *X=3 h=4"),
  ])
}

test "a refused template keeps its layout, and the others still agree with it" {
  previous = county_of([("fire", "Z: *X=5 a=1"), ("sheriff", "Z: *X=5")])
  made = plan(templates_of([("fire", "Y: *X"), ("sheriff", "Z: *X b")]), previous)
  expect made.refusals.keys() == ["fire"]
  expect made.county == county_of([("fire", "Z: *X=5 a=1"), ("sheriff", "Z: *X=5 b=1")])
}

// Takes up to sixteen of twenty talkgroups, so that zones are often too tight. A few are listed in
// the wrong zone, or as the agency's own.
fn random_template(edit rng: random.Rng) -> Template {
  var numbers = List.filled_by(20, number => number)
  rng.shuffle(edit numbers)
  shared_count = 1 + rng.below(16)
  var short = "Z:"
  for number in numbers[..shared_count] { short.add(" *T{number}") }
  for number in shared_count..16 {
    if rng.below(2) == 0 { short.add(" own{number}") }
  }

  short.add([" Y: *U", " Y: *U", " Y: own *U", " X: *U", " Y: U", ""][rng.below(6)])
  templates.parse(template_text(short)) catch _ { panic("the template is well formed") }
}

// Whether the template could be laid out without moving any talkgroup that's in a layout.
fn fits_as_things_are(template: Template, county: County) -> Bool {
  var needed = Set<(Text, Position)>()
  for channel in template.channels {
    for _, layout in county.layouts {
      slot = layout.slots.first_where(each => each.channel.key == channel.key) else continue
      if not slot.channel.is_shared and not channel.is_shared { continue }
      if slot.channel != channel or not needed.add((channel.zone, slot.position)) { return false }
      break
    }
  }

  true
}

test "the rules hold through any run of edits" (seed: u32) {
  var rng = random.new(seed), current = Map<Text, Template>(), county = County.empty()
  var fitted = Set<Text>()
  for _ in 0..12 {
    // An edit, or a template that stops being readable.
    edited = "agency{rng.below(5)}"
    fitted.swap_remove(edited)
    if rng.below(5) == 0 {
      _ = current.swap_remove(edited)
    } else {
      current[edited] = random_template(edit rng)
    }

    made = plan(current, county)
    for agency, template in current {
      if made.refusals.has(agency) {
        expect not fitted.has(agency)
        expect not fits_as_things_are(template, made.county)
        expect made.county.layouts.get(agency) == county.layouts.get(agency)
      } else {
        expect made.county.layouts[agency].slots.map(slot => slot.channel) == template.channels
      }
    }

    // Nothing moves to make room for a template that fits as things are.
    if current.all((agency, template) => fitted.has(agency) or agency == edited)
        and (current.get(edited) is not some(template) or fits_as_things_are(template, county)) {
      places = made.county.shared_places()
      for key, place in county.shared_places() {
        expect not places.has(key) or places[key].position == place.position
      }
    }

    // A rebuild with no edit changes nothing.
    expect plan(current, made.county).county == made.county
    fitted = Set.of(current.keys().filter(agency => not made.refusals.has(agency)))
    county = made.county
  }
}

// Plans ten rebuilds of a small county, each after several edits.
pub fn each_rebuild(seed: u32, with_fixed: Bool, check: fn(Staff, County, Plan)) {
  var rng = random.new(seed), staff = Staff {}, county = small_county.at_first()
  for _ in 0..10 {
    staff.make_edits(edit rng)
    if with_fixed { staff.fix_positions(edit rng) }
    made = plan(staff.all_templates(), county)
    check(staff, county, made)
    county = made.county
  }
}

fn all_entries(county: County) -> List<Entry> {
  county.layouts.keys().flat_map(agency => small_county.entries_of(county, agency))
}

test "no other way to fit the templates leaves more talkgroups where they were" (seed: u32) {
  each_rebuild(seed, with_fixed: each(false, true), (staff, previous, made) => {
    now = all_entries(made.county)

    // One that the staff took out or gave another zone isn't the program's to keep in place.
    wanted = all_entries(previous).filter(was => {
      now.any(entry => entry.number == was.number and entry.zone == was.zone)
    })

    if wanted.all(was => now.has(was)) { return }
    fitted = staff.drafts.keys().filter(agency => not made.refusals.has(agency))
    for way in staff.ways(fitted, previous) {
      if wanted.all(was => not now.has(was) or was.position == way[was.number]) {
        expect wanted.all(was => now.has(was) or was.position != way[was.number])
      }
    }
  })
}

test "after several edits, a template is only refused if there's no way to fit it" (seed: u32) {
  each_rebuild(seed, with_fixed: each(false, true), (staff, previous, made) => {
    fitted = staff.drafts.keys().filter(agency => not made.refusals.has(agency))
    for agency, _ in made.refusals { expect staff.ways(fitted + [agency], previous).is_empty() }

    // If the others fit together, no mistake keeps them out.
    correct = staff.drafts.keys().filter(agency => not staff.drafts[agency].is_mistaken)
    if fitted != correct { expect staff.ways(correct, previous).is_empty() }
  })
}

test "once a template has fitted, no other agency's edit moves what it fixes" (seed: u32) {
  var earlier = Map<Text, Template>()
  each_rebuild(seed, with_fixed: true, (staff, previous, made) => {
    current = staff.all_templates()
    for agency, template in current {
      if made.refusals.has(agency) { continue }
      for slot in made.county.layouts[agency].slots {
        if template.fixed.get(slot.channel.key) is some(position) {
          expect slot.position == position
        }
      }
    }

    // Each agency in turn doesn't take part in this round of edits.
    for agency, template in earlier {
      var edited = copy current
      edited[agency] = template
      without = plan(edited, previous)
      expect not without.refusals.has(agency)
      for slot in previous.layouts[agency].slots {
        if template.fixed.has(slot.channel.key) {
          expect without.county.layouts[agency].slots.has(slot)
        }
      }
    }

    earlier = current
    earlier.retain((agency, _) => not made.refusals.has(agency))
  })
}

// Two zones, each with six to fourteen talkgroups from a pool of this size.
fn crowded_templates(edit rng: random.Rng, pool: Size) -> Map<Text, Template> {
  var agencies = List<(Text, Text)>()
  for number in 0..12 {
    var short = ""
    for zone in ["Y", "Z"] {
      var names = List.filled_by(pool, at => "*{zone}{at}")
      rng.shuffle(edit names)
      short.add(" {zone}: {names[..6 + rng.below(9)].join(" ")}")
    }

    agencies.push(("agency{number}", short))
  }

  templates_of(borrowed(agencies))
}

test "when every template is edited at once, none that's refused gets in by just trying again" (
  seed: u32,
) {
  var rng = random.new(seed)
  previous = plan(crowded_templates(edit rng, pool: 16), County.empty()).county
  edited = crowded_templates(edit rng, pool: 18 + rng.below(12))
  made = plan(edited, previous)
  expect plan(edited, made.county).county == made.county
}
