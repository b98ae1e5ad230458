// What it means for templates to fit, in the words of the rules. Only claims use this module, and
// it doesn't use the code that they're about.
import ./channels { Channel, Positions }
import ./layouts { County, Layout, Slot }
import ./templates { Template }

// The accepted agencies are to carry their templates, and the others their previous layouts.
pub spec data Lineup {
  all_templates: Map<Text, Template>,
  accepted: SpecSet<Text>,
  previous: County,
}

// Every template is accepted, except for those that are refused.
pub spec fn Lineup.of(
  all_templates: Map<Text, Template>,
  refused: [Text],
  previous: County,
) -> Lineup {
  claim every agency: Text {
    result.accepted.has(agency) == (all_templates.has(agency) and not refused.has(agency))
  }

  Lineup {
    all_templates,
    accepted: SpecSet.of(all_templates.keys()).difference(SpecSet.of(refused)),
    previous,
  }
}

pub spec fn Lineup.accepting(self, agency: Text) -> Lineup {
  Lineup { ..self, accepted: @accepted.with_key(agency) }
}

pub spec fn Lineup.has(self, channel: Channel) -> Bool {
  (any agency, template in @all_templates {
    @accepted.has(agency) and template.channels.has(channel)
  })
    or any agency, layout in @previous.layouts {
      not @accepted.has(agency) and any slot in layout.slots { slot.channel == channel }
    }
}

// If one of them is a shared talkgroup, the other is the same one in the same zone, or another
// channel altogether.
pub spec fn are_compatible(ours: Channel, theirs: Channel) -> Bool {
  ours.key != theirs.key or not ours.is_shared or (theirs.is_shared and theirs.zone == ours.zone)
}

pub spec fn Lineup.is_consistent(self) -> Bool {
  every ours: Channel {
    every theirs: Channel {
      if @has(ours) and @has(theirs) { are_compatible(ours, theirs) }
    }
  }
}

// Each of the template's shared talkgroups has a position of its own in its zone.
pub spec fn has_room(template: Template, positions: Positions) -> Bool {
  every ours in template.channels {
    if ours.is_shared {
      positions.has(ours.key) and every other in template.channels {
        if other.is_shared and other.zone == ours.zone and other.key != ours.key {
          positions.get(other.key) != positions.get(ours.key)
        }
      }
    }
  }
}

// Each shared talkgroup that the template fixes is there, and none of the others that it carries is
// where it fixes a channel.
pub spec fn is_respected(template: Template, positions: Positions) -> Bool {
  every pinned in template.channels {
    if template.fixed.get(pinned.key) is some(position) {
      every ours in template.channels {
        if ours.is_shared and ours.zone == pinned.zone {
          (positions.get(ours.key) == position) == (ours.key == pinned.key)
        }
      }
    }
  }
}

pub spec fn is_at(layout: Layout, positions: Positions) -> Bool {
  every slot in layout.slots {
    if slot.channel.is_shared { positions.get(slot.channel.key) == slot.position }
  }
}

pub spec fn Lineup.fits(self, positions: Positions) -> Bool {
  (every agency, template in @all_templates {
    not @accepted.has(agency)
      or (has_room(template, positions) and is_respected(template, positions))
  })
    and every agency, layout in @previous.layouts {
      @accepted.has(agency) or is_at(layout, positions)
    }
}

pub spec fn Lineup.is_impossible(self) -> Bool {
  not @is_consistent() or every positions: Positions { not @fits(positions) }
}

// It's a shared talkgroup that's still carried, and is where people have learned to find it.
pub spec fn Lineup.stays(self, channel: Channel, positions: Positions) -> Bool {
  channel.is_shared
    and @has(channel)
    and @previous.has_shared(channel.key, channel.zone, positions.get(channel.key))
}

pub spec fn Lineup.keeps_as_many(self, positions: Positions, other: Positions) -> Bool {
  every channel: Channel { not @stays(channel, other) or @stays(channel, positions) }
}

// No other positions that fit leave in place all the talkgroups that these do, and one more.
pub spec fn Lineup.has_no_needless_move(self, positions: Positions) -> Bool {
  every other: Positions {
    if @fits(other) and @keeps_as_many(other, positions) { @keeps_as_many(positions, other) }
  }
}

spec fn is_same_channel(first: Channel, second: Channel) -> Bool {
  first.key == second.key and first.zone == second.zone and first.is_shared == second.is_shared
}

// Each of these channels that the template fixes is at that position.
pub spec fn are_as_fixed(slots: [Slot], template: Template) -> Bool {
  every slot in slots {
    if template.fixed.get(slot.channel.key) is some(position) { slot.position == position }
  }
}

// The template lists just the channels that the layout has, in whatever order or spelling, and
// those that it fixes are already there.
pub spec fn is_unchanged(template: Template, layout: Layout) -> Bool {
  (every channel in template.channels {
    any slot in layout.slots { is_same_channel(slot.channel, channel) }
  })
    and every slot in layout.slots {
      any channel in template.channels { is_same_channel(slot.channel, channel) }
    }
    and are_as_fixed(layout.slots, template)
}
