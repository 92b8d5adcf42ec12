// Which deed someone speaks of, when they have several accounts of each.

import random
import /src/gossip { Meeting }
import /src/mind { Temperament }
import /src/story { DeedId, PersonId, Story }
import /village { Village }
import ./cast { ann, bram, cleo, dov, edda, seen_by, theft }
import ./mill { deed, finn, greta, hob, talk, tell, wren }
import ./robbery { accounts_of, robbed }

const fire = Story { doer: none, target: none, place: none, impact: -60 }

// Forty villagers see a public event, and 24 ticks later one of them sees the theft. Returns how
// many blame Wren after 48 more.
fn blaming_wren_after(event: Story, seed: u64) -> Int {
  var village = Village(seed), rng = random.new(seed)
  var people = List.filled_by(40, at => PersonId(10 + at))
  for person in people + [wren, edda] { village.add_person(person, Temperament {}) }
  _ = village.report_deed("event", event, seen_by(people))
  for tick in 0..72 {
    if tick == 24 {
      _ = village.report_deed("theft", theft, seen_by(people[..1]))
    }

    rng.shuffle(edit people)
    _ = village.tick(people.chunks(3).map(group => Meeting { people: group }))
  }

  village.reputation(wren).count(attitude => not attitude.reasons.is_empty())
}

test "word of a theft gets around a village that has all seen something bigger" {
  set_time_limit(120s)
  (impact, least) = each((-60, 35), (60, 35), (-100, 30))
  var total = 0
  for seed in 0..20 {
    total += blaming_wren_after(Story { ..fire, impact }, u64(seed))
  }

  expect total >= 20 * least
}

// Ann has seen the theft, and has an account of a fire from each of these, who include her.
fn after_fire(seed: Int, witnesses: [PersonId]) -> Village {
  var village = robbed(seed)
  _ = village.report_deed("fire", fire, seen_by(witnesses))
  _ = village.tick(witnesses[1..].map(witness => Meeting { people: [witness, ann] }))
  village
}

const onlookers = [ann, bram, dov, finn, greta, hob]

test "six accounts of a fire crowd out a theft no more than one does" {
  witnesses = onlookers[..each(1, 6)]
  var thefts = 0
  for seed in 0..1000 {
    var village = after_fire(seed, witnesses)
    thefts += talk(edit village, [ann, cleo]).stories.count(telling => telling.deed == deed)
  }

  expect 320 < thefts < 400
}

test "the theft and every account of the fire get told in time" {
  var village = after_fire(each(0..20), onlookers)
  expect tell(edit village, ann, cleo) == 7
  expect accounts_of(village, cleo) == [(80, [ann, cleo])]
  expect village.accounts(cleo, DeedId(1)).size == 6
}
