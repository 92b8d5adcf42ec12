// The village in which the tests of denials take place.

import /src/gossip { Meeting, Talk }
import /src/mind { Temperament }
import /src/story { DeedId, PersonId, Story }
import /village { Village }
import ./cast { ann, belief_of, bram, cleo, dov, mill, player, reliable, seen_by }

pub const wren = player
pub const finn = PersonId(6)
pub const greta = PersonId(7)
pub const hob = PersonId(8)

pub const deed = DeedId(0)
pub const truth = Story { doer: wren, target: none, place: mill, impact: -40 }
pub const framing = Story { ..truth, doer: dov }
pub const steady = Temperament { ..reliable, memory: 1_000_000 }

// Wren and Cleo never speak, and everyone else is steady unless they're listed.
pub fn quiet_village(seed: Int = 1, unusual: [(PersonId, Temperament)] = []) -> Village {
  var village = Village(u64(seed))
  for person in [wren, ann, bram, cleo, dov, finn, greta, hob] {
    usual = if person == wren or person == cleo {
      Temperament { ..steady, chatter: 0 }
    } else {
      steady
    }

    village.add_person(person, unusual.first_where(each => each.0 == person)?.1 else usual)
  }

  village
}

// Ann has seen Wren steal.
pub fn after_theft(seed: Int = 1, unusual: [(PersonId, Temperament)] = []) -> Village {
  var village = quiet_village(seed, unusual)
  _ = village.report_deed("theft", truth, seen_by([ann]))
  village
}

pub fn talk(edit village: Village, people: [PersonId]) -> Talk {
  village.tick([Meeting { people }])
}

// The two meet alone until the teller has nothing left to say. Returns how many things they said.
pub fn tell(edit village: Village, teller: PersonId, hearer: PersonId) -> Int {
  var turns = 0
  loop {
    said = talk(edit village, [teller, hearer])
    tellers = said.stories.map(each => each.teller) + said.denials.map(each => each.teller)
    if not tellers.has(teller) { return turns }
    turns += 1
  }
}

// Finn tells each of them in turn that it was Dov.
pub fn frame_dov(edit village: Village, hearers: [PersonId]) {
  village.declare_lie(finn, deed, framing)
  for hearer in hearers { _ = tell(edit village, finn, hearer) }
}

pub fn wait(edit village: Village, ticks: Int) {
  for _ in 0..ticks { _ = village.tick([]) }
}

// Whom someone blames, and how surely.
pub fn blame(village: Village, villager: PersonId) -> (PersonId, Int)? {
  held = belief_of(village, villager, deed)
  (try held.story.doer, try held.suspect?.certainty)
}

pub fn certainty(village: Village, villager: PersonId) -> Int {
  belief_of(village, villager, deed).certainty
}

pub fn score(village: Village, villager: PersonId, toward: PersonId) -> Int {
  village.attitude(villager, toward).score
}

// The weight and the chain of each of someone's denials.
pub fn denials_of(village: Village, villager: PersonId) -> List<(Int, List<PersonId>)> {
  village.denials(villager, deed)
    .map(each => (Int(each.weight), each.denial.chain.map(link => link.person)))
}
