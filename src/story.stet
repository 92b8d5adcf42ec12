// What can be said about a deed: who did it, to whom, where, and how good or bad it was.

// The game's own number for a villager, or for the player.
pub type PersonId = distinct Int

// The game's own number for a place.
pub type PlaceId = distinct Int

// The village's number for a deed.
pub type DeedId = distinct Int

// How good or bad a deed is, from -100 for an atrocity to 100 for saving the village.
pub type Impact = Int where -100 <= it <= 100

// One version of a deed. A detail that's missing isn't known, or doesn't apply.
pub data Story {
  doer: PersonId?,
  // Who was helped or harmed.
  target: PersonId?,
  place: PlaceId?,
  impact: Impact,
}
