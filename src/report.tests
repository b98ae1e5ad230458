import ./samples { county_of, talkgroups, templates_of }

fn report_for(contents: Contents, previous: [(Str, Str)] = []) -> Text {
  plan = planner.plan(contents.templates, county_of(previous))
  write(contents, plan, unfittable(contents, plan))
}

expect report_for(Contents {}) == "Templates: 0 fitted, 0 unfittable\n"

test "the report accounts for every template, layout and file" {
  contents = Contents {
    templates: templates_of([("ems", "Aid: *A"), ("fire", "Z: *B *A"), ("parks", "Z: B")]),
    problems: Map.of_pairs([("sheriff", :flawed(:crowded_zone("Z", 17)))]),
    other_files: ["two\nlines"],
  }

  previous = [("fire", "Z: *A=12 *B=1"), ("roads", "Z: r=1"), ("sheriff", "Z: *A=12")]
  expect report_for(contents, previous) == """
    Templates: 1 fitted, 3 unfittable

    Unfittable:
      ems (no layout): "A" is shared in zone "Aid" here, but shared in zone "Z" for fire, sheriff
      parks (no layout): "B" is an agency's own channel here, but shared in zone "Z" for fire
      sheriff (previous layout left in place): zone "Z" has 17 channels, and the knob has 16 positions

    Fitted:
      fire

    Layouts with no template, left in place:
      roads

    Ignored, since a template's name ends in .txt:
      two\u{fffd}lines

    Shared talkgroups:
      Z   1  B  fire
      Z  12  A  fire, sheriff

    """
}

test "templates that weren't read are listed by name, apart from layouts that have none" {
  contents = Contents {
    templates: templates_of([("fire", "Z: *A@12")]),
    unread: Set.of(["ems-north", "ems", "sheriff"]),
    other_files: ["notes"],
  }

  expect report_for(contents, [("roads", "Z: r=1"), ("sheriff", "Z: *A=12 *B=1")]) == """
    Templates: 1 fitted, 0 unfittable

    Fitted:
      fire

    Not rebuilt this time:
      ems
      ems-north
      sheriff

    Layouts with no template, left in place:
      roads

    Ignored, since a template's name ends in .txt:
      notes

    Shared talkgroups:
      Z   1  B  sheriff
      Z  12  A  fire, sheriff (fixed by fire)

    """
}

test "a template that leaves no common positions is told which zone" {
  ems = "Z: {talkgroups(1, 15)} *A"
  fire = "Z: {talkgroups(1, 15)} *B"
  agencies = [("ems", ems[..]), ("fire", fire[..]), ("sheriff", "Z: *A *B")]
  expect report_for(Contents { templates: templates_of(agencies) })
    .contains("sheriff (no layout): the shared talkgroups in zone \"Z\" can't all have positions")
}

expect explain("ems", :no_positions("Z", :gave_up)).contains("in zone \"Z\" took too long")

test "talkgroups at one position are listed by name, spaces and all" {
  previous = [("ems", "Z: *AA=1"), ("fire", "Z: *A-B=1")]
  expect report_for(Contents {}, previous).ends_with("  Z  1  A-B  fire\n  Z  1  AA   ems\n")
}

fn reason_for(agency: Str, agencies: [(Str, Str)], previous: [(Str, Str)] = []) -> Text? {
  contents = Contents { templates: templates_of(agencies) }
  unfittable(contents, planner.plan(contents.templates, county_of(previous))).get(agency)
}

test "a talkgroup that's fixed or held somewhere else is named, with all who have it there" {
  agencies = [("ems", "Z: *A@9"), ("fire", "Z: *A@9"), ("jail", "Z: *A"), ("sheriff", "Z: *a@6")]
  expect reason_for("sheriff", agencies) == `"a" is fixed at 6 here, but fixed at 9 by ems, fire`
  expect reason_for("sheriff", agencies, [("parks", "Z: *A=9"), ("sheriff", "Z: *A=9")])
    == `"a" is fixed at 6 here, but fixed at 9 by ems, fire and at 9 in the layout left in place for parks`
}

test "two channels at one position are both named, whichever agency came last" {
  expect reason_for("sheriff", [("fire", "Z: *A x@16"), ("sheriff", "Z: *A@16")])
    == `"A" is fixed at 16 here, and "x" is fixed at 16 by fire, but fire has both in zone "Z"`
  expect reason_for("sheriff", [("fire", "Z: *A@16"), ("sheriff", "Z: *A x@16")])
    == `"A" is fixed at 16 by fire, and "x" is fixed at 16 here, but this template has both in zone "Z"`
}

test "so is a third agency that carries both" {
  expect reason_for("parks", [("ems", "Z: *A@4"), ("fire", "Z: *A *B"), ("parks", "Z: *B@4")])
    == `"A" is fixed at 4 by ems, and "B" is fixed at 4 here, but fire has both in zone "Z"`
  expect reason_for("parks", [("ems", "Z: *A@4"), ("fire", "Z: *B@4"), ("parks", "Z: *A *B")])
    == `"A" is fixed at 4 by ems, and "B" is fixed at 4 by fire, but this template has both in zone "Z"`
}

test "a fixed channel can clash with a talkgroup that a layout holds" {
  expect reason_for("fire", [("fire", each("Z: x@3 *A", "Z: *x@3 *A"))], [("parks", "Z: *A=3")])
    == `"x" is fixed at 3 here, and "A" is at 3 in the layout left in place for parks, but this template has both in zone "Z"`
}

test "two that move a talkgroup together are told what stops them, and not just of each other" {
  previous = [("ems", "Z: *A=9"), ("fire", "Z: *A=9"), ("sheriff", "Z: *A=9 x=6")]
  agencies = [("ems", "Z: *A@6"), ("fire", "Z: *A@6"), ("sheriff", "Z: *A x@6")]
  expect reason_for(each("ems", "fire"), agencies, previous)
    == `"A" is fixed at 6 here, and "x" is fixed at 6 by sheriff, but sheriff has both in zone "Z"`
}

test "the layout of a template that was refused is named, if nothing else is in the way" {
  previous = [("ems", "Z: *A=9"), ("fire", "Z: *A=9")]
  expect reason_for("ems", [("ems", "Z: *A@6"), ("fire", "Z: *A@7")], previous)
    == `"A" is fixed at 6 here, but at 9 in the layout left in place for fire`
}

test "two talkgroups that layouts hold at one position are named, unless a fixed one clashes" {
  previous = [("fire", "Z: *A=1"), ("jail", "Z: *A=1 *C=2"), ("roads", "Z: *B=1")]
  expect reason_for("ems", [("ems", each("Z: *A *B", "Z: *A *B x@5", "Z: *A *B Y: *C"))], previous)
    == `"A" is at 1 in the layout left in place for fire, jail, and "B" is at 1 in the layout left in place for roads, but this template has both in zone "Z"`

  // Jail's template is used, or else it loses a conflict and its layout is left in place.
  agencies = [("ems", "Z: *A *B *C@3"), ("jail", each("Z: *A *C@2", "Y: *A *C"))]
  expect reason_for("ems", agencies, previous)?.starts_with(`"C" is fixed at 3 here, but`) == true
}

test "with no direct clash, the reason is the usual one" {
  no_room = `the shared talkgroups in zone "Z" can't all have positions common to every agency`
  fire = "Z: {talkgroups(1, 15)} x@1"
  sheriff = "Z: {talkgroups(1, 15)} x@16"
  expect reason_for("sheriff", [("fire", fire[..]), ("sheriff", sheriff[..])]) == no_room
  expect reason_for("sheriff", [("fire", "Z: *A@9"), ("sheriff", "Y: *A@6")])
    == `"A" is shared in zone "Y" here, but shared in zone "Z" for fire`
}

test "a talkgroup's row ends with the agencies that fix it, if their templates were used" {
  agencies = [
    ("sheriff", "Z: *a@9 *B x@1"),
    ("ems", "Z: *A"),
    ("fire", "Z: *A@9"),
    ("parks", "Z: *A@9 Y: *B@2"),
  ]

  previous = [("parks", "Z: *A=9"), ("roads", "Z: *B=2")]
  expect report_for(Contents { templates: templates_of(agencies) }, previous).ends_with(
    "  Z  2  B  roads, sheriff\n  Z  9  A  ems, fire, parks, sheriff (fixed by fire, sheriff)\n"
  )
}
