import ./layouts { County, Slot }
import ./planner { each_rebuild, plan }
import ./report
import ./samples { county_of, talkgroups, templates_of }
import ./small_county { Staff }
import ./template_folder { Contents }

fn reason_for(agency: Str, agencies: [(Str, Str)], previous: [(Str, Str)] = []) -> Text? {
  contents = Contents { templates: templates_of(agencies) }
  report.unfittable(contents, plan(contents.templates, county_of(previous))).get(agency)
}

fn check_clashes(staff: Staff, previous: County, made: Plan) {
  fitted = staff.drafts.keys().filter(agency => not made.refusals.has(agency))
  by_agency = find_all(staff.all_templates(), made)
  for agency, _ in made.refusals {
    found = by_agency.get(agency)
    is_direct = staff.has_direct_clash(fitted + [agency], previous)
    expect (found is not none) == (is_direct or staff.has_held_pair(agency, fitted, previous))
    some(:two_channels(Pair { first, second, zone, carrier })) = found else {
      expect (found is not none) == is_direct
      continue
    }

    expect is_direct == not (first.fixed_by.is_empty() and second.fixed_by.is_empty())
    if is_direct { continue }

    // All that the reason says of the pair is true.
    expect carrier == agency and first.name != second.name and first.position == second.position
    for pin in [first, second] {
      channel = Channel(pin.name, zone, is_shared: true)
      expect staff.drafts[agency].template().channels.has(channel) and not pin.kept_by.is_empty()
      for holder in pin.kept_by {
        expect holder != agency and not fitted.has(holder)
        expect previous.layouts[holder].slots.has(Slot { channel, position: pin.position })
      }
    }
  }
}

test "a talkgroup that's fixed or held somewhere else is named, with all who have it there" {
  agencies = [("ems", "Z: *A@9"), ("fire", "Z: *A@9"), ("jail", "Z: *A"), ("sheriff", "Z: *a@6")]
  expect reason_for("sheriff", agencies) == `"a" is fixed at 6 here, but fixed at 9 by ems, fire`
  expect reason_for("sheriff", agencies, [("parks", "Z: *A=9"), ("sheriff", "Z: *A=9")])
    == `"a" is fixed at 6 here, but fixed at 9 by ems, fire and at 9 in the layout left in place for parks`
}

test "two channels at one position are both named, whichever agency came last" {
  expect reason_for("sheriff", [("fire", "Z: *A x@16"), ("sheriff", "Z: *A@16")])
    == `"A" is fixed at 16 here, and "x" is fixed at 16 by fire, but fire has both in zone "Z"`
  expect reason_for("sheriff", [("fire", "Z: *A@16"), ("sheriff", "Z: *A x@16")])
    == `"A" is fixed at 16 by fire, and "x" is fixed at 16 here, but this template has both in zone "Z"`
}

test "two talkgroups fixed at one position are named with the agency that carries both" {
  expect reason_for("parks", [("ems", "Z: *A@4"), ("fire", "Z: *A *B"), ("parks", "Z: *B@4")])
    == `"A" is fixed at 4 by ems, and "B" is fixed at 4 here, but fire has both in zone "Z"`
  expect reason_for("parks", [("ems", "Z: *A@4"), ("fire", "Z: *B@4"), ("parks", "Z: *A *B")])
    == `"A" is fixed at 4 by ems, and "B" is fixed at 4 by fire, but this template has both in zone "Z"`
}

test "a fixed channel can clash with a talkgroup that a layout holds" {
  expect reason_for("fire", [("fire", each("Z: x@3 *A", "Z: *x@3 *A"))], [("parks", "Z: *A=3")])
    == `"x" is fixed at 3 here, and "A" is at 3 in the layout left in place for parks, but this template has both in zone "Z"`
}

test "two that move a talkgroup together are told what stops them, and not just of each other" {
  previous = [("ems", "Z: *A=9"), ("fire", "Z: *A=9"), ("sheriff", "Z: *A=9 x=6")]
  agencies = [("ems", "Z: *A@6"), ("fire", "Z: *A@6"), ("sheriff", "Z: *A x@6")]
  expect reason_for(each("ems", "fire"), agencies, previous)
    == `"A" is fixed at 6 here, and "x" is fixed at 6 by sheriff, but sheriff has both in zone "Z"`
}

test "the layout of a template that was refused is named, if nothing else is in the way" {
  previous = [("ems", "Z: *A=9"), ("fire", "Z: *A=9")]
  expect reason_for("ems", [("ems", "Z: *A@6"), ("fire", "Z: *A@7")], previous)
    == `"A" is fixed at 6 here, but at 9 in the layout left in place for fire`
}

test "two talkgroups that layouts hold at one position are named, unless a fixed one clashes" {
  previous = [("fire", "Z: *A=1"), ("jail", "Z: *A=1 *C=2"), ("roads", "Z: *B=1")]
  expect reason_for("ems", [("ems", each("Z: *A *B", "Z: *A *B x@5", "Z: *A *B Y: *C"))], previous)
    == `"A" is at 1 in the layout left in place for fire, jail, and "B" is at 1 in the layout left in place for roads, but this template has both in zone "Z"`

  // Jail's template is used, or else it loses a conflict and its layout is left in place.
  agencies = [("ems", "Z: *A *B *C@3"), ("jail", each("Z: *A *C@2", "Y: *A *C"))]
  expect reason_for("ems", agencies, previous)?.starts_with(`"C" is fixed at 3 here, but`) == true
}

test "with no direct clash, the reason is the usual one" {
  no_room = `the shared talkgroups in zone "Z" can't all have positions common to every agency`
  fire = "Z: {talkgroups(1, 15)} x@1"
  sheriff = "Z: {talkgroups(1, 15)} x@16"
  expect reason_for("sheriff", [("fire", fire[..]), ("sheriff", sheriff[..])]) == no_room
  expect reason_for("sheriff", [("fire", "Z: *A@9"), ("sheriff", "Y: *A@6")])
    == `"A" is shared in zone "Y" here, but shared in zone "Z" for fire`
}

test "a refusal names a direct clash, or else a held pair, just if there is one" (seed: u32) {
  each_rebuild(seed, with_fixed: each(false, true), (staff, previous, made) => {
    check_clashes(staff, previous, made)

    // With --only, every other layout is left in place.
    for agency, draft in staff.drafts {
      alone = Staff { drafts: Map.of_pairs([(agency, draft)]) }
      check_clashes(alone, previous, plan(alone.all_templates(), previous))
    }
  })
}
