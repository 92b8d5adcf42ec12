// The people and stories that the tests share.

import /src/story { PersonId, PlaceId, Sighting, Story }
import /village { Village }

pub const player = PersonId(0)
pub const ann = PersonId(1)
pub const bram = PersonId(2)
pub const cleo = PersonId(3)
pub const dov = PersonId(4)
pub const edda = PersonId(5)
pub const stranger = PersonId(99)

pub const mill = PlaceId(1)
pub const theft = Story { doer: player, target: edda, place: mill, impact: -40 }

pub fn small_village() -> Village {
  var village = Village()
  for person in [player, ann, bram, cleo, dov, edda] { village.add_person(person) }
  village
}

pub fn seen_by(witnesses: [PersonId]) -> List<Sighting> {
  witnesses.map(witness => Sighting { witness })
}
