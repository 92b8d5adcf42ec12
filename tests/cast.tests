// The people and stories that the tests share.

import /src/belief { Belief }
import /src/gossip { Meeting, Telling }
import /src/mind { Temperament }
import /src/story { DeedId, PersonId, PlaceId, Sighting, Story }
import /village { Account, Village }

pub const player = PersonId(0)
pub const ann = PersonId(1)
pub const bram = PersonId(2)
pub const cleo = PersonId(3)
pub const dov = PersonId(4)
pub const edda = PersonId(5)
pub const stranger = PersonId(99)

pub const mill = PlaceId(1)
pub const theft = Story { doer: player, target: edda, place: mill, impact: -40 }

// Someone who always speaks up, all but never forgets, and passes a story on just as they got it.
pub const reliable = Temperament {
  chatter: 100,
  trust: 80,
  vagueness: 0,
  embellishment: 0,
  memory: Int.max_value(),
}

pub fn small_village(temperament: Temperament = reliable, seed: u64 = 1) -> Village {
  var village = Village(seed)
  for person in [player, ann, bram, cleo, dov, edda] { village.add_person(person, temperament) }
  village
}

// Runs a tick that has one meeting, and returns the stories that were told.
pub fn meet(edit village: Village, people: [PersonId]) -> List<Telling> {
  village.tick([Meeting { people }]).stories
}

// Has each person meet the next, with a tick for each pair.
pub fn relay(edit village: Village, people: [PersonId]) {
  for i in 1..people.size { _ = meet(edit village, people[i - 1..i + 1]) }
}

pub fn route(account: Account) -> List<PersonId> { account.chain.links.map(link => link.person) }

pub fn seen_by(witnesses: [PersonId]) -> List<Sighting> {
  witnesses.map(witness => Sighting { witness })
}

pub fn belief_of(village: Village, villager: PersonId, deed: DeedId) -> Belief {
  village.belief(villager, deed) else panic("the villager knows of the deed")
}
