// Ranks the agencies, to decide whose template wins a conflict.
import ./channels { Channel, Position }
import ./layouts { County }
import ./templates { Template }

// A channel as one template lists it.
data Wish { agency: Str, channel: read Channel, fixed_at: Position? }

fn wishes_of(agency: Str, template: Template) -> List<Wish> {
  var wishes = List<Wish>()
  for channel in template.channels {
    wishes.push(Wish { agency, channel, fixed_at: template.fixed.get(channel.key) })
  }

  wishes
}

// Both are for the same key.
fn Wish.conflicts_with(self, other: Wish) -> Bool {
  are_both_fixed = @fixed_at is not none and other.fixed_at is not none
  @channel.conflicts_with(other.channel)
    or (@channel.is_shared and are_both_fixed and @fixed_at != other.fixed_at)
}

// Agencies that have a layout go first. Then come those that conflict with the fewest others, so
// that one template's typo doesn't become the standard for the rest.
pub fn order_of_turns(all_templates: Map<Text, Template>, previous: County) -> List<Text> {
  claim every agency: Text { result.has(agency) == all_templates.has(agency) }

  var by_key = Map<Str, List<Wish>>()
  for agency, template in all_templates {
    for wish in wishes_of(agency, template) {
      by_key.get_or_insert(wish.channel.key, []).push(wish)
    }
  }

  ranks = all_templates.map((agency, template) => {
    (not previous.layouts.has(agency), count_opponents(wishes_of(agency, template), by_key), agency)
  })

  ranks.sorted().map(rank => rank.2)
}

// Rule 10: an agency counts once, however many of the wishes it conflicts with.
fn count_opponents(wishes: [Wish], by_key: Map<Str, List<Wish>>) -> Size {
  var opponents = Set<Str>()
  for wish in wishes {
    for other in by_key[wish.channel.key] {
      if wish.conflicts_with(other) { opponents.add(other.agency) }
    }
  }

  opponents.size
}
