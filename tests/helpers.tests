// The one village that the tests share: its people, its theft, and ways to play it and look at it.
// Start from `after_theft`, or from `quiet_village` if the test needs another deed. Use
// `village_of` where Wren or Cleo has to speak up, or where everyone needs another temperament.

import /src/account { Account }
import /src/belief { Belief }
import /src/meeting { Meeting, Question, Talk, Telling }
import /src/story { DeedId, PersonId, PlaceId, Sighting, Story }
import /src/temperament { Temperament }
import /village { Village }

// Wren is the player.
pub const wren = PersonId(0)
pub const ann = PersonId(1)
pub const bram = PersonId(2)
pub const cleo = PersonId(3)
pub const dov = PersonId(4)
pub const edda = PersonId(5)
pub const finn = PersonId(6)
pub const greta = PersonId(7)
pub const hob = PersonId(8)
pub const stranger = PersonId(99)

pub const mill = PlaceId(1)
pub const theft = Story { doer: wren, target: edda, place: mill, impact: -40 }
pub const nameless = Story { ..theft, doer: none }
pub const framing = Story { ..theft, doer: dov }

// A village's first deed. The helpers that take no deed are about this one.
pub const deed = DeedId(0)

// Someone who always speaks up, all but never forgets, and passes a story on just as they got it.
pub const steady = Temperament {
  chatter: 100,
  trust: 80,
  vagueness: 0,
  embellishment: 0,
  memory: 1_000_000,
}

pub const silent = Temperament { ..steady, chatter: 0 }

pub const silence = Talk { stories: [], denials: [] }

// Nothing has happened yet, and everyone has the usual temperament unless they're listed.
pub fn village_of(
  usual: Temperament,
  seed: Int = 1,
  unusual: [(PersonId, Temperament)] = [],
) -> Village {
  var village = Village(u64(seed))
  for person in [wren, ann, bram, cleo, dov, edda, finn, greta, hob] {
    village.add_person(person, unusual.first_where(each => each.0 == person)?.1 else usual)
  }

  village
}

// Wren and Cleo are silent, and everyone else is steady, unless they're listed.
pub fn quiet_village(seed: Int = 1, unusual: [(PersonId, Temperament)] = []) -> Village {
  village_of(steady, seed, unusual + [(wren, silent), (cleo, silent)])
}

// The quiet village, once Wren has stolen from Edda at the mill.
pub fn after_theft(
  seed: Int = 1,
  sightings: [Sighting] = [Sighting { witness: ann }],
  unusual: [(PersonId, Temperament)] = [],
) -> Village {
  var village = quiet_village(seed, unusual)
  _ = village.report_deed("theft", theft, sightings)
  village
}

pub fn seen_by(witnesses: [PersonId]) -> List<Sighting> {
  witnesses.map(witness => Sighting { witness })
}

pub fn wait(edit village: Village, ticks: Int) {
  for _ in 0..ticks { _ = village.tick([]) }
}

// Runs a tick that has one meeting, and returns all that's said in it.
pub fn talk(edit village: Village, people: [PersonId]) -> Talk {
  village.tick([Meeting { people }])
}

// The same, but returns just the stories.
pub fn meet(edit village: Village, people: [PersonId]) -> List<Telling> {
  talk(edit village, people).stories
}

// Has each person meet the next, with a tick for each pair.
pub fn relay(edit village: Village, people: [PersonId]) {
  for i in 1..people.size { _ = meet(edit village, people[i - 1..i + 1]) }
}

// The two meet alone until the teller has nothing left to say. Returns how many things they said.
pub fn tell(edit village: Village, teller: PersonId, hearer: PersonId) -> Int {
  var turns = 0
  loop {
    said = talk(edit village, [teller, hearer])
    tellers = said.stories.map(each => each.teller) + said.denials.map(each => each.teller)
    if not tellers.has(teller) { return turns }
    turns += 1
  }
}

// Finn tells each of them in turn that it was Dov.
pub fn frame_dov(edit village: Village, hearers: [PersonId]) {
  village.declare_lie(finn, deed, framing)
  for hearer in hearers { _ = tell(edit village, finn, hearer) }
}

pub fn ask_among(edit village: Village, people: [PersonId], asked: PersonId) -> Talk {
  village.tick([Meeting { people, question: Question { deed, asked } }])
}

// The two meet alone for one tick. Returns all that's said in it.
pub fn ask(edit village: Village, asker: PersonId, asked: PersonId) -> Talk {
  ask_among(edit village, [asker, asked], asked)
}

pub fn stories(said: Talk) -> List<Story> { said.stories.map(telling => telling.story) }

pub fn belief_of(village: Village, villager: PersonId, about: DeedId) -> Belief {
  village.belief(villager, about) else panic("the villager knows of the deed")
}

// Whom someone blames, and how surely.
pub fn blame(village: Village, villager: PersonId) -> (PersonId, Int)? {
  held = belief_of(village, villager, deed)
  (try held.story.doer, try held.suspect?.certainty)
}

pub fn certainty(village: Village, villager: PersonId) -> Int {
  belief_of(village, villager, deed).certainty
}

pub fn score(village: Village, villager: PersonId, toward: PersonId) -> Int {
  village.attitude(villager, toward).score
}

pub fn route(account: Account) -> List<PersonId> { account.chain.links.map(link => link.person) }

// The weight and the chain of each of someone's accounts.
pub fn accounts_of(village: Village, villager: PersonId) -> List<(Int, List<PersonId>)> {
  village.accounts(villager, deed).map(account => (Int(account.weight), route(account)))
}

// The weight and the chain of each of someone's denials.
pub fn denials_of(village: Village, villager: PersonId) -> List<(Int, List<PersonId>)> {
  village.denials(villager, deed)
    .map(each => (Int(each.weight), each.denial.chain.map(link => link.person)))
}
