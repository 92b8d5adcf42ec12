// Which deed someone speaks of, when they have several accounts of each.

import random { Rng }
import /src/meeting { Meeting, Question }
import /src/story { DeedId, PersonId, Sighting, Story }
import /src/temperament { Temperament }
import /src/trail { Trail }
import /village { Village }
import ./helpers {
  accounts_of, after_theft, ann, bram, cleo, deed, dov, edda, finn, greta, hob, quiet_village,
  seen_by, steady, talk, tell, theft, wait, wren,
}

const fire = Story { doer: none, target: none, place: none, impact: -60 }

// Forty villagers see a public event, and 24 ticks later one of them sees the theft. Returns how
// many blame Wren after 48 more.
fn blaming_wren_after(event: Story, seed: u64) -> Int {
  var village = Village(seed), rng = random.new(seed)
  var people = List.filled_by(40, at => PersonId(10 + at))
  for person in people + [wren, edda] { village.add_person(person, Temperament {}) }
  _ = village.report_deed("event", event, seen_by(people))
  for tick in 0..72 {
    if tick == 24 {
      _ = village.report_deed("theft", theft, seen_by(people[..1]))
    }

    rng.shuffle(edit people)
    _ = village.tick(people.chunks(3).map(group => Meeting { people: group }))
  }

  village.reputation(wren).count(attitude => not attitude.reasons.is_empty())
}

test "word of a theft gets around a village that has all seen something bigger" {
  set_time_limit(120s)
  (impact, least) = each((-60, 35), (60, 35), (-100, 30))
  var total = 0
  for seed in 0..20 {
    total += blaming_wren_after(Story { ..fire, impact }, u64(seed))
  }

  expect total >= 20 * least
}

// Ann has seen the theft, and has an account of a fire from each of these, who include her.
fn after_fire(seed: Int, witnesses: [PersonId]) -> Village {
  var village = after_theft(seed)
  _ = village.report_deed("fire", fire, seen_by(witnesses))
  _ = village.tick(witnesses[1..].map(witness => Meeting { people: [witness, ann] }))
  village
}

const onlookers = [ann, bram, dov, finn, greta, hob]

test "six accounts of a fire crowd out a theft no more than one does" {
  witnesses = onlookers[..each(1, 6)]
  var thefts = 0
  for seed in 0..1000 {
    var village = after_fire(seed, witnesses)
    thefts += talk(edit village, [ann, cleo]).stories.count(telling => telling.deed == deed)
  }

  expect 320 < thefts < 400
}

test "the theft and every account of the fire get told in time" {
  var village = after_fire(each(0..20), onlookers)
  expect tell(edit village, ann, cleo) == 7
  expect accounts_of(village, cleo) == [(80, [ann, cleo])]
  expect village.accounts(cleo, DeedId(1)).size == 6
}

// Ann has up to six accounts of each of three deeds, a lie about a fourth, and perhaps an alibi.
// Some accounts came from Cleo, name her or have been told to her already.
fn with_any_news(edit rng: Rng) -> Village {
  var village = quiet_village(1, [(ann, Temperament { ..steady, doubt: 0 })])
  for _ in 0..3 {
    others = rng.sample([bram, dov, finn, greta, hob], rng.below(5)) + [cleo]
    story = Story { ..fire, impact: rng.between(-100, 100) }
    sightings = ([ann] + others).map(witness => Sighting { witness, clarity: rng.between(35, 100) })
    news = village.report_deed("news", story, sightings)
    if rng.below(2) == 0 {
      doer: PersonId? = if rng.below(2) == 0 { cleo } else { none }
      village.declare_lie(others[0], news, Story { ..story, doer, impact: rng.between(-100, 100) })
    }

    _ = village.tick(others.map(asked => Meeting {
      people: [asked, ann],
      question: Question { deed: news, asked },
    }))
  }

  _ = village.invent_deed(ann, "tale", Story { ..fire, impact: -20 })
  if rng.below(2) == 0 { village.vouch(ann, deed, dov) }
  village
}

// How interesting the best of Ann's accounts of a deed is, of those that she can tell Cleo.
fn top_interest(village: Village, news: DeedId) -> Int {
  known = village.accounts(cleo, news).map(account => account.chain.source())
  var top = 0
  for account in village.accounts(ann, news) {
    story = account.chain.last().story
    if known.has(account.chain.source()) or story.doer == cleo { continue }
    top = max(top, (10 + story.impact.abs()) * account.weight)
  }

  top
}

// The chance that one of these wins, if each draws a number up to its interest.
fn chance_of_winning(interests: [Int], at: Int) -> F64 {
  var total = 0.0
  for draw in 0..interests[at] {
    var chance = 1.0
    for other, interest in interests {
      if other != at and draw < interest { chance *= F64(draw) / F64(interest) }
    }

    total += chance / F64(interests[at])
  }

  total
}

test "each deed is told as often as its most interesting account would be alone, and a denial too" {
  var rng = random.new(u64(each(0..40))), village = with_any_news(edit rng)
  interests = List.filled_by(3, at => top_interest(village, DeedId(at)))
    + [(10 + 20) * 100, village.denials(ann, deed).size * (10 + 100) * 100]

  // Each tick draws afresh, and Ann's memory is too good to fade much in this many.
  var wins = [0; 5]
  for _ in 0..1000 {
    var trial = copy village
    said = talk(edit trial, [ann, cleo])
    for telling in said.stories { wins[Int(telling.deed)] += 1 }
    wins[4] += said.denials.size
    wait(edit village, 1)
  }

  for at, won in wins {
    expect (F64(won) / 1000.0 - chance_of_winning(interests, at)).abs() < 0.06
  }
}
