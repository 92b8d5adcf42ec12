// What can be said about a deed: who did it, to whom, where, and how good or bad it was.

import ./weight { Percent }

// The game's own number for a villager, or for the player.
pub type PersonId = distinct Int

// The game's own number for a place.
pub type PlaceId = distinct Int

// The village's number for a deed.
pub type DeedId = distinct Int

// How good or bad a deed is, from -100 for an atrocity to 100 for saving the village.
pub type Impact = Int where -100 <= it <= 100

// No deed is bigger than this, for good or ill.
pub const gravest: Impact = 100

// One version of a deed. A detail that's missing isn't known, or doesn't apply.
pub data Story {
  doer: PersonId?,
  // Who was helped or harmed.
  target: PersonId?,
  place: PlaceId?,
  impact: Impact,
}

pub fn Story.accuses(self, person: PersonId) -> Bool { @doer == person and @impact < 0 }

// Whether this names that doer, or nobody.
pub fn Story.fits(self, doer: PersonId?) -> Bool { @doer is none or @doer == doer }

// Whether this has every name and place that the other has.
pub fn Story.covers(self, other: Story) -> Bool {
  (other.doer is none or other.doer == @doer)
    and (other.target is none or other.target == @target)
    and (other.place is none or other.place == @place)
}

// This story with just the names and the place that the other has too.
pub fn Story.narrowed_to(self, other: Story) -> Story {
  Story {
    doer: if @doer == other.doer { @doer } else { none },
    target: if @target == other.target { @target } else { none },
    place: if @place == other.place { @place } else { none },
    impact: @impact,
  }
}

// What a story can speak of. Every story speaks of the deed itself.
pub type Topic = deed | doer | target | place

pub spec fn Story.gives(self, topic: Topic) -> Bool {
  match topic {
    :deed => true
    :doer => @doer is not none
    :target => @target is not none
    :place => @place is not none
  }
}

// A retelling may lose details and grow, but it adds no name or place, and never swaps good and
// bad.
pub spec fn Story.is_retelling_of(self, heard: Story) -> Bool {
  (@doer is none or @doer == heard.doer)
    and (@target is none or @target == heard.target)
    and (@place is none or @place == heard.place)
    and (@impact == heard.impact or @impact < heard.impact < 0 or 0 < heard.impact < @impact)
}

// Who a witness took the doer for.
pub type Face = recognized | hidden | mistaken_for(PersonId)

// What one witness saw.
pub data Sighting {
  witness: PersonId,
  // How sure they are of it, which might be 100 in daylight and 50 through fog.
  clarity: Percent = 100,
  face: Face = :recognized,
}

pub fn Story.as_seen(self, face: Face) -> Story {
  doer: PersonId? = match face {
    :recognized => @doer
    :hidden => none
    :mistaken_for(other) => other
  }

  Story { ..self, doer }
}
