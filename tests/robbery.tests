// The village in which Wren steals from Edda, and the questions that are asked there.

import /src/gossip { Meeting, Question, Talk }
import /src/mind { Temperament }
import /src/story { PersonId, Sighting, Story }
import /village { Village }
import ./cast { ann, dov, edda, route, theft }
import ./mill { deed, quiet_village, steady }

pub const silence = Talk { stories: [], denials: [] }
pub const nameless = Story { ..theft, doer: none }
pub const framing = Story { ..theft, doer: dov }

// Wren has stolen from Edda at the mill.
pub fn robbed(
  seed: Int = 1,
  sightings: [Sighting] = [Sighting { witness: ann }],
  unusual: [(PersonId, Temperament)] = [],
) -> Village {
  var village = quiet_village(seed, unusual)
  village.add_person(edda, steady)
  _ = village.report_deed("theft", theft, sightings)
  village
}

pub fn ask_among(edit village: Village, people: [PersonId], asked: PersonId) -> Talk {
  village.tick([Meeting { people, question: Question { deed, asked } }])
}

// The two meet alone for one tick. Returns all that's said in it.
pub fn ask(edit village: Village, asker: PersonId, asked: PersonId) -> Talk {
  ask_among(edit village, [asker, asked], asked)
}

pub fn stories(said: Talk) -> List<Story> { said.stories.map(telling => telling.story) }

// The weight and the chain of each of someone's accounts.
pub fn accounts_of(village: Village, villager: PersonId) -> List<(Int, List<PersonId>)> {
  village.accounts(villager, deed).map(account => (Int(account.weight), route(account)))
}
