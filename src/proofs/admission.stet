// Why the templates that are let in fit together.
part of admission

spec fn lineup_of(
  all_templates: Map<Text, Template>,
  accepted: Set<Text>,
  previous: County,
) -> Lineup {
  claim every agency: Text { result.accepted.has(agency) == accepted.has(agency) }

  Lineup { all_templates, accepted: SpecSet.of(accepted.keys()), previous }
}

spec fn is_placed(lineup: Lineup, positions: Positions) -> Bool {
  lineup.is_consistent() and lineup.fits(positions)
}

spec fn are_justified(lineup: Lineup, refusals: Map<Text, Obstacle>, gave_up: Bool) -> Bool {
  every agency, obstacle in refusals { is_justified(lineup, agency, obstacle, gave_up) }
}

// Once each template is either accepted or refused, the refusals alone describe the lineup.
proof fn all_accounted_for(lineup: Lineup, positions: Positions, refusals: Map<Text, Obstacle>) {
  require every agency: Text {
    lineup.accepted.has(agency) == (lineup.all_templates.has(agency) and not refusals.has(agency))
  }

  spec outcome = Lineup.of(lineup.all_templates, refusals.keys(), lineup.previous)
  claim is_placed(outcome, positions) == is_placed(lineup, positions)
  claim outcome.has_no_needless_move(positions) == lineup.has_no_needless_move(positions)
  claim every agency, _ in refusals {
    lineup.accepting(agency).is_impossible() == outcome.accepting(agency).is_impossible()
  } by {
    same_lineup(lineup.accepting(agency), outcome.accepting(agency))
  }

  same_lineup(lineup, outcome)
}

// The order in which agencies were accepted makes no difference.
proof fn same_lineup(first: Lineup, second: Lineup) {
  require identical(first.all_templates, second.all_templates),
    identical(first.previous, second.previous)
  require every agency: Text { first.accepted.has(agency) == second.accepted.has(agency) }
  claim first.is_consistent() == second.is_consistent()
  claim first.is_impossible() == second.is_impossible()
  claim every positions: Positions { first.fits(positions) == second.fits(positions) }
  claim every positions: Positions {
    first.has_no_needless_move(positions) == second.has_no_needless_move(positions)
  }

  prove every positions: Positions {
    every other: Positions {
      first.keeps_as_many(positions, other) == second.keeps_as_many(positions, other)
    }
  }
}

// The previous positions fit the templates that haven't changed.
proof fn unchanged_fit(lineup: Lineup, positions: Positions) {
  require every _, layout in lineup.previous.layouts { rules.is_at(layout, positions) }
  require every agency, template in lineup.all_templates {
    not lineup.accepted.has(agency)
      or (lineup.previous.layouts.get(agency) is some(layout)
        and rules.is_unchanged(template, layout))
  }

  claim lineup.is_consistent() and lineup.fits(positions) and lineup.has_no_needless_move(positions)

  prove every channel: Channel {
    not lineup.has(channel) or any _, layout in lineup.previous.layouts {
      any slot in layout.slots {
        slot.channel.key == channel.key
          and slot.channel.zone == channel.zone
          and slot.channel.is_shared == channel.is_shared
      }
    }
  }
}
