// The report that tells staff which templates can't fit, and why.
import printf
import unicode
import ./channels { Channel }
import ./clashes { Clash, Pair, Pin }
import ./layouts { Slot }
import ./placement { Listing, Obstacle }
import ./planner { Plan }
import ./template_folder { Contents }
import ./templates { Template }

// Returns the reason for each agency whose template wasn't used.
pub fn unfittable(contents: Contents, plan: Plan) -> Map<Text, Text> {
  claim every agency: Text {
    result.has(agency) == (contents.problems.has(agency) or plan.refusals.has(agency))
  }

  var reasons = Map<Text, Text>()
  for agency, problem in contents.problems { reasons[agency] = problem.message() }
  found = clashes.find_all(contents.templates, plan)
  for agency, obstacle in plan.refusals {
    reasons[agency] = match found.get(agency) {
      some(clash) => explain_clash(agency, clash)
      none => explain(agency, obstacle)
    }
  }

  reasons
}

fn explain_clash(agency: Str, clash: Clash) -> Text {
  match clash {
    :two_positions(ours, theirs) =>
      "\"{ours.name}\" is {describe_pin(agency, ours)}, but {describe_pin(agency, theirs)}"
    :two_channels(Pair { first, second, zone, carrier }) => {
      both = [first, second].map(pin => "\"{pin.name}\" is {describe_pin(agency, pin)}")
      owner = if carrier == agency { "this template" } else { carrier[..] }
      "{both.join(", and ")}, but {owner} has both in zone \"{zone}\""
    }
  }
}

fn describe_pin(agency: Str, pin: Pin) -> Text {
  if pin.fixed_by.has(agency) { return "fixed at {pin.position} here" }
  var causes = List<Text>()
  if not pin.fixed_by.is_empty() {
    causes.push("fixed at {pin.position} by {pin.fixed_by.join(", ")}")
  }

  if not pin.kept_by.is_empty() {
    causes.push("at {pin.position} in the layout left in place for {pin.kept_by.join(", ")}")
  }

  causes.join(" and ")
}

fn explain(agency: Str, obstacle: Obstacle) -> Text {
  match obstacle {
    :disagreement(listings) => explain_disagreement(agency, listings)
    :no_positions(zone, :impossible) =>
      "the shared talkgroups in zone \"{zone}\" can't all have positions common to every agency"
    :no_positions(zone, :gave_up) => "the search for common positions in zone \"{zone}\" took too long, so take some talkgroups out"
  }
}

fn explain_disagreement(agency: Str, listings: [Listing]) -> Text {
  ours = listings.first_where(listing => listing.agency == agency)
    else panic("the others agreed until this template was added")
  opposed = listings.filter(listing => listing.channel.conflicts_with(ours.channel))
  theirs = opposed.group_by(listing => describe(listing.channel)).map((description, group) => {
    "{description} for {group.map(listing => listing.agency).sorted().join(", ")}"
  })

  "\"{ours.channel.name}\" is {describe(ours.channel)} here, but {theirs.join(", and ")}"
}

fn describe(channel: Channel) -> Text {
  if channel.is_shared { "shared in zone \"{channel.zone}\"" } else { "an agency's own channel" }
}

pub fn write(contents: Contents, plan: Plan, reasons: Map<Text, Text>) -> Text {
  county = plan.county
  refused = reasons.map((agency, reason) => {
    outcome = if county.layouts.has(agency) { "previous layout left in place" } else { "no layout" }
    "{agency} ({outcome}): {reason}"
  })

  orphans = county.layouts.keys().filter(agency => {
    not contents.templates.has(agency)
      and not contents.problems.has(agency)
      and not contents.unread.has(agency)
  })

  "Templates: {plan.used.size} fitted, {reasons.size} unfittable\n"
    + section("Unfittable", refused.sorted())
    + section("Fitted", plan.used.keys())
    + section("Not rebuilt this time", contents.unread.keys().sorted())
    + section("Layouts with no template, left in place", orphans)
    + section("Ignored, since a template's name ends in .txt", contents.other_files)
    + section("Shared talkgroups", talkgroup_table(plan, contents.templates))
}

fn section(title: Str, lines: [Text]) -> Text {
  if lines.is_empty() { return "" }

  // A file's name can have any character in it.
  "\n{title}:\n" + lines.map(line => "  {printf.replace_control_chars(line)}\n").join("")
}

data Carried { slot: Slot, agencies: List<Text> = [], fixed_by: List<Text> = [] }

// A misspelled talkgroup shows up here as one that only one agency carries.
fn talkgroup_table(plan: Plan, all_templates: Map<Text, Template>) -> List<Text> {
  var by_key = Map<Text, Carried>()
  for agency in plan.county.layouts.keys().sorted() {
    for slot in plan.county.layouts[agency].slots {
      if not slot.channel.is_shared { continue }
      edit carried = by_key.get_or_insert(slot.channel.key, Carried { slot })
      carried.agencies.push(agency)
      if plan.used.has(agency) and all_templates[agency].fixed.has(slot.channel.key) {
        carried.fixed_by.push(agency)
      }
    }
  }

  in_order = by_key.values().sorted_by(each => {
    (each.slot.channel.zone[..], each.slot.position, channels.strict_key(each.slot.channel.name))
  })

  rows: List<List<Text>> = in_order.map(each => {
    channel = each.slot.channel
    note = if each.fixed_by.is_empty() { "" } else { " (fixed by {each.fixed_by.join(", ")})" }
    [channel.zone, "{each.slot.position}", channel.name, each.agencies.join(", ") + note]
  })

  unicode.format_table(rows, [:left, :right]).lines().map(line => copy line)
}
