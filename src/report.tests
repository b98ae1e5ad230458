import ./samples { county_of, talkgroups, templates_of }

fn report_for(contents: Contents, previous: [(Str, Str)] = []) -> Text {
  plan = planner.plan(contents.templates, county_of(previous))
  write(contents, plan, unfittable(contents, plan))
}

expect report_for(Contents {}) == "Templates: 0 fitted, 0 unfittable\n"

test "the report accounts for every template, layout and file" {
  contents = Contents {
    templates: templates_of([("ems", "Aid: *A"), ("fire", "Z: *B *A"), ("parks", "Z: B")]),
    problems: Map.of_pairs([("sheriff", :flawed(:crowded_zone("Z", 17)))]),
    other_files: ["two\nlines"],
  }

  previous = [("fire", "Z: *A=12 *B=1"), ("roads", "Z: r=1"), ("sheriff", "Z: *A=12")]
  expect report_for(contents, previous) == """
    Templates: 1 fitted, 3 unfittable

    Unfittable:
      ems (no layout): "A" is shared in zone "Aid" here, but shared in zone "Z" for fire, sheriff
      parks (no layout): "B" is an agency's own channel here, but shared in zone "Z" for fire
      sheriff (previous layout left in place): zone "Z" has 17 channels, and the knob has 16 positions

    Fitted:
      fire

    Layouts with no template, left in place:
      roads

    Ignored, since a template's name ends in .txt:
      two\u{fffd}lines

    Shared talkgroups:
      Z   1  B  fire
      Z  12  A  fire, sheriff

    """
}

test "templates that weren't read are listed by name, apart from layouts that have none" {
  contents = Contents {
    templates: templates_of([("fire", "Z: *A@12")]),
    unread: Set.of(["ems-north", "ems", "sheriff"]),
    other_files: ["notes"],
  }

  expect report_for(contents, [("roads", "Z: r=1"), ("sheriff", "Z: *A=12 *B=1")]) == """
    Templates: 1 fitted, 0 unfittable

    Fitted:
      fire

    Not rebuilt this time:
      ems
      ems-north
      sheriff

    Layouts with no template, left in place:
      roads

    Ignored, since a template's name ends in .txt:
      notes

    Shared talkgroups:
      Z   1  B  sheriff
      Z  12  A  fire, sheriff (fixed by fire)

    """
}

test "a template that leaves no common positions is told which zone" {
  ems = "Z: {talkgroups(1, 15)} *A"
  fire = "Z: {talkgroups(1, 15)} *B"
  agencies = [("ems", ems[..]), ("fire", fire[..]), ("sheriff", "Z: *A *B")]
  expect report_for(Contents { templates: templates_of(agencies) })
    .contains("sheriff (no layout): the shared talkgroups in zone \"Z\" can't all have positions")
}

expect explain("ems", :no_positions("Z", :gave_up)).contains("in zone \"Z\" took too long")

test "talkgroups at one position are listed by name, spaces and all" {
  previous = [("ems", "Z: *AA=1"), ("fire", "Z: *A-B=1")]
  expect report_for(Contents {}, previous).ends_with("  Z  1  A-B  fire\n  Z  1  AA   ems\n")
}

test "a talkgroup's row ends with the agencies that fix it, if their templates were used" {
  agencies = [
    ("sheriff", "Z: *a@9 *B x@1"),
    ("ems", "Z: *A"),
    ("fire", "Z: *A@9"),
    ("parks", "Z: *A@9 Y: *B@2"),
  ]

  previous = [("parks", "Z: *A=9"), ("roads", "Z: *B=2")]
  expect report_for(Contents { templates: templates_of(agencies) }, previous).ends_with(
    "  Z  2  B  roads, sheriff\n  Z  9  A  ems, fire, parks, sheriff (fixed by fire, sheriff)\n"
  )
}
