// Decides which templates to use when they don't all fit together.
part proofs/admission

import ./channels { Channel, Position, Positions }
import ./knob_search { has_given_up }
import ./layouts { County, Layout }
import ./placement { Obstacle }
import ./ranking
import ./rules { Lineup }
import ./templates { Template }

// The positions suit every template that isn't refused, and every other agency's previous layout.
pub data Decision { positions: Positions, refusals: Map<Text, Obstacle> = Map() }

// With this template too, the lineup would be impossible, unless the obstacle says that the search
// gave up.
pub spec fn is_justified(lineup: Lineup, agency: Text, obstacle: Obstacle, gave_up: Bool) -> Bool {
  if obstacle.is_timeout() { gave_up } else { lineup.accepting(agency).is_impossible() }
}

// What's accepted fits, and only templates that have changed are refused.
pub spec fn Decision.is_sound(self, all_templates: Map<Text, Template>, previous: County) -> Bool {
  lineup = Lineup.of(all_templates, @refusals.keys(), previous)
  lineup.is_consistent() and lineup.fits(@positions) and every agency, _ in @refusals {
    all_templates.get(agency) is some(template)
      and not (previous.layouts.get(agency) is some(layout)
        and rules.is_unchanged(template, layout))
  }
}

// Nothing is moved or refused without need, unless a search gave up.
pub spec fn Decision.is_fair(
  self,
  all_templates: Map<Text, Template>,
  previous: County,
  gave_up: Bool,
) -> Bool {
  lineup = Lineup.of(all_templates, @refusals.keys(), previous)
  (gave_up or lineup.has_no_needless_move(@positions))
    and every agency, obstacle in @refusals { is_justified(lineup, agency, obstacle, gave_up) }
}

pub fn decide(all_templates: Map<Text, Template>, previous: County) -> Decision {
  claim result.is_sound(all_templates, previous)
  claim result.is_fair(all_templates, previous, has_given_up())
  claim has_given_up()
    or result.refusals.is_empty()
    or Lineup.of(all_templates, [], previous).is_impossible()

  everyone = Set.of(all_templates.keys())
  proof same_lineup(
    lineup_of(all_templates, everyone, previous),
    Lineup.of(all_templates, [], previous),
  )
  positions = placement.place(all_templates, everyone, previous) catch _ {
    return admit_in_turn(all_templates, previous)
  }

  Decision { positions }
}

// Starts from the templates that haven't changed, so that an edit can't push one of them out.
//
// Some edits only fit together, as when every agency renames a zone. Each round has two ways to let
// those in, and each finds groups that the other misses:
//
// 1. `fitting_edits` starts from all the edits and drops those that lose a conflict. But it can
//    pick winners from two rival groups, each of which needs a loser's edit, and so end up with
//    none.
// 2. `admit` starts from one edit and adds those whose old layouts are in its way. But it adds them
//    whether or not they'd lose a conflict, so it can be held up by one or let in its typo. That's
//    why it goes second. It also lets in new agencies, and finds the obstacle for each refusal.
fn admit_in_turn(all_templates: Map<Text, Template>, previous: County) -> Decision {
  claim result.is_sound(all_templates, previous)
  claim result.is_fair(all_templates, previous, has_given_up())

  unchanged = unchanged_agencies(all_templates, previous)
  turns = ranking.order_of_turns(all_templates, previous)
  var accepted = copy unchanged, positions = previous.shared_positions()
  proof unchanged_fit(lineup_of(all_templates, accepted, previous), positions)
  var partners = turns.filter(agency => previous.layouts.has(agency))

  // Accepting a template frees what its old layout held, which may let in one that was refused.
  loop {
    invariant accepted.has_all(unchanged) and every name in accepted { all_templates.has(name) }
    invariant is_placed(lineup_of(all_templates, accepted, previous), positions)
    invariant has_given_up()
      or lineup_of(all_templates, accepted, previous).has_no_needless_move(positions)
    invariant every name in partners { all_templates.has(name) }

    waiting = partners.filter(agency => not accepted.has(agency))
    partners = possible_partners(waiting, all_templates, accepted, previous)
    joined = accepted.union(Set.of(fitting_edits(partners, all_templates, accepted, previous)))
    if joined.size > accepted.size
        and try_to_place(all_templates, joined, previous) is some(found) {
      accepted = joined
      positions = found
      continue
    }

    var refusals = Map<Text, Obstacle>(), has_admitted = false
    for at, agency in turns {
      spec lineup = lineup_of(all_templates, accepted, previous)

      invariant accepted.has_all(unchanged) and every name in accepted { all_templates.has(name) }
      invariant is_placed(lineup, positions)
      invariant has_given_up() or lineup.has_no_needless_move(positions)
      invariant has_admitted or are_justified(lineup, refusals, has_given_up())
      invariant has_admitted
        or every name, _ in refusals { all_templates.has(name) and not accepted.has(name) }
      invariant every done in turns[..at] { accepted.has(done) or refusals.has(done) }

      if accepted.has(agency) { continue }
      (wider, found) = admit(agency, all_templates, accepted, partners, previous) catch obstacle {
        refusals[agency] = obstacle
        continue
      }

      accepted = wider
      positions = found
      has_admitted = true
    }

    if not has_admitted {
      spec lineup = lineup_of(all_templates, accepted, previous)
      prove every agency in turns { accepted.has(agency) or refusals.has(agency) }
      prove every agency, _ in all_templates { turns.has(agency) }
      prove every agency in unchanged { not refusals.has(agency) }
      proof all_accounted_for(lineup, positions, refusals)
      return Decision { positions, refusals }
    }
  }
}

fn unchanged_agencies(all_templates: Map<Text, Template>, previous: County) -> Set<Text> {
  claim every agency: Text {
    result.has(agency)
      == (all_templates.get(agency) is some(template)
        and previous.layouts.get(agency) is some(layout)
        and rules.is_unchanged(template, layout))
  }

  var unchanged = Set<Text>()
  for agency, template in all_templates {
    if previous.layouts.get(agency) is some(layout) and is_unchanged(template, layout) {
      unchanged.add(agency)
    }
  }

  unchanged
}

fn identity(channel: Channel) -> (Text, Text, Bool) {
  (channel.key, channel.zone, channel.is_shared)
}

fn is_unchanged(template: Template, layout: Layout) -> Bool {
  claim result == rules.is_unchanged(template, layout)

  Set.of(template.channels.map(identity))
      == Set.of(layout.slots.map(slot => identity(slot.channel)))
    and layout.slots.all(slot => {
      template.fixed.get(slot.channel.key) is not some(position) or slot.position == position
    })
}

fn try_to_place(
  all_templates: Map<Text, Template>,
  accepted: Set<Text>,
  staying: County,
) -> Positions? {
  placement.place(all_templates, accepted, staying) catch _ { return none }
}

// Returns those of the edited agencies whose edits might fit, if the others' layouts were out of
// the way. Both ways of forming a group choose from these. Any other edit will be refused, and
// would take down those that it was tried with.
fn possible_partners(
  edited: [Text],
  all_templates: Map<Text, Template>,
  accepted: Set<Text>,
  previous: County,
) -> List<Text> {
  claim every agency in result { edited.has(agency) }

  var partners = copy edited
  loop {
    count_before = partners.size
    staying = previous.without(Set.of(partners))
    partners.retain(agency => {
      try_to_place(all_templates, Set.of([agency]).union(accepted), staying) is not none
    })

    if partners.size == count_before { return partners }
  }
}

// Returns partners whose edits all fit together. Where two conflict, the earlier one wins.
fn fitting_edits(
  partners: [Text],
  all_templates: Map<Text, Template>,
  accepted: Set<Text>,
  previous: County,
) -> List<Text> {
  claim every agency in result { partners.has(agency) }

  var left = copy partners
  loop {
    staying = previous.without(Set.of(left))
    var winners = List<Text>()
    for agency in left {
      winners.push(agency)
      if try_to_place(all_templates, Set.of(winners).union(accepted), staying) is none {
        _ = winners.pop()
      }
    }

    if winners.size == left.size { return left }

    // The losers keep their layouts. A winner that can't fit beside those drops out, and the
    // losers get another try without it.
    lasting = possible_partners(winners, all_templates, accepted, previous)
    left = if lasting.size == winners.size {
      winners
    } else {
      left.filter(agency => lasting.has(agency) or not winners.has(agency))
    }
  }
}

// Returns the accepted agencies with this one added, and their positions.
//
// While old layouts are in the way, this also takes their agencies' new templates, if they're among
// `partners`. If that doesn't help, it fails with what stops this agency alone.
fn admit(
  agency: Str,
  all_templates: Map<Text, Template>,
  accepted: Set<Text>,
  partners: [Text],
  previous: County,
) -> (Set<Text>, Positions) {
  proved require all_templates.has(agency)
  proved require every name in accepted { all_templates.has(name) }
  proved require every name in partners { all_templates.has(name) }
  claim if succeeds { result.0.has_all(accepted) and result.0.has(agency) }
  claim if succeeds {
    every name in result.0 { all_templates.has(name) }
  }

  claim if succeeds {
    is_placed(lineup_of(all_templates, result.0, previous), result.1)
  }

  claim if succeeds and not has_given_up() {
    lineup_of(all_templates, result.0, previous).has_no_needless_move(result.1)
  }

  claim if fails obstacle {
    is_justified(lineup_of(all_templates, accepted, previous), agency, obstacle, has_given_up())
  }

  var group = copy accepted, first_obstacle: Obstacle? = none
  group.add(agency)
  spec alone = lineup_of(all_templates, accepted, previous).accepting(agency)
  proof same_lineup(lineup_of(all_templates, group, previous), alone)
  loop {
    invariant group.has_all(accepted) and group.has(agency)
    invariant if first_obstacle is some(first) {
      is_justified(lineup_of(all_templates, accepted, previous), agency, first, has_given_up())
    } else {
      lineup_of(all_templates, group, previous).is_impossible() == alone.is_impossible()
    }

    positions = placement.place(all_templates, group, previous) catch obstacle {
      count_before = group.size
      for other, layout in previous.layouts {
        if partners.has(other) and is_in_the_way(layout, obstacle) { group.add(other) }
      }

      if group.size == count_before { fail first_obstacle else obstacle }
      if first_obstacle is none { first_obstacle = obstacle }
      continue
    }

    return (group, positions)
  }
}

fn is_in_the_way(layout: Layout, obstacle: Obstacle) -> Bool {
  layout.slots.any(slot => match obstacle {
    :disagreement(listings) => slot.channel.key == listings[0].channel.key
    :no_positions(zone, _) => slot.channel.is_shared and slot.channel.zone == zone
  })
}
