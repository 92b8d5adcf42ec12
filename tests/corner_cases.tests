// Games in which several rules meet, and the outcome is easy to change by accident.

import /src/meeting { Meeting, Question }
import /src/story { PersonId, Sighting, Story }
import /src/temperament { Temperament }
import ./helpers {
  accounts_of, after_theft, ann, ask, belief_of, blame, bram, certainty, cleo, deed, denials_of,
  dov, finn, frame_dov, framing, greta, hob, nameless, relay, score, seen_by, silence, silent,
  steady, stories, talk, tell, theft, wait, wren,
}

const exaggeration = Story { ..theft, impact: -90 }

test "a liar may vouch once they remember a lie that they see through" {
  var village = after_theft(each(0..5))
  for liar in [finn, hob] { village.declare_lie(liar, deed, framing) }
  expect village.vouch(finn, deed, dov) fails :knows_nothing(_)

  _ = tell(edit village, hob, finn)
  expect accounts_of(village, finn) == [(0, [hob, finn])]
  village.vouch(finn, deed, dov)
  expect village.denials(finn, deed).map(each => (each.weight, each.denial.origin))
    == [(100, :witness)]
}

test "a liar believes a false alibi" {
  var village = after_theft(each(0..5))
  frame_dov(edit village, [])
  _ = tell(edit village, ann, greta)
  village.vouch(greta, deed, wren)
  _ = ask(edit village, finn, ann)
  expect score(village, finn, wren) == -32

  _ = tell(edit village, greta, finn)
  expect certainty(village, finn) == 80 and score(village, finn, wren) == 0
}

test "a false alibi silences its voucher's own lie about the same doer" {
  var village = after_theft(each(0..5))
  village.declare_lie(ann, deed, exaggeration)
  expect stories(ask(edit village, bram, ann)) == [exaggeration]

  village.vouch(ann, deed, wren)
  expect ask(edit village, cleo, ann) == silence
  for _ in 0..5 { expect talk(edit village, [ann, cleo]) == silence }
}

test "a nameless answer uses up its account, until its teller is asked again" {
  sightings = [Sighting { witness: ann }, Sighting { witness: hob, face: :mistaken_for(dov) }]
  var village = after_theft(each(0..5), sightings)
  for teller in [ann, hob] { _ = tell(edit village, teller, bram) }
  expect stories(ask(edit village, cleo, bram)) == [nameless]

  village.set_trust(bram, hob, 0)
  expect blame(village, bram) == (wren, 80)
  expect talk(edit village, [bram, cleo]) == silence and score(village, cleo, wren) == 0

  expect stories(ask(edit village, cleo, bram)) == [theft] and score(village, cleo, wren) == -25
}

test "trusting a confessed liar less can make the lie count for more" {
  var village = after_theft(each(0..5))
  frame_dov(edit village, [cleo])
  village.confess(finn, deed)
  _ = tell(edit village, finn, cleo)
  for (trust, suspicion) in [(80, 16), (50, 25)] {
    village.set_trust(cleo, finn, trust)
    suspect = belief_of(village, cleo, deed).suspect
    expect suspect?.person == dov and suspect?.certainty == suspicion
    expect score(village, cleo, dov) == 0
  }
}

test "a source that was forgotten is listed, and answers, as of when it's heard again" {
  (quiet_ticks, remembered, listed) = each((20, 1, [hob, ann]), (10, 2, [ann, hob]))
  forgetful = Temperament { ..silent, memory: 10 }
  var village = after_theft(each(0..5), seen_by([ann, hob]), [(cleo, forgetful)])
  _ = ask(edit village, cleo, ann)
  wait(edit village, 10)
  _ = ask(edit village, cleo, hob)
  wait(edit village, quiet_ticks)
  expect village.accounts(cleo, deed).size == remembered
  expect village.accounts(cleo, deed)[0].chain.source() == hob

  _ = village.tick([ann, hob].map(asked => Meeting {
    people: [cleo, asked],
    question: Question { deed, asked },
  }))

  expect accounts_of(village, cleo) == [(80, [listed[0], cleo]), (80, [listed[1], cleo])]
  expect ask(edit village, bram, cleo).stories.map(each => each.source) == [listed[0]]
}

test "a confession counts before a story that arrives in the same tick" {
  var village = after_theft(each(0..5), unusual: [(ann, Temperament { ..steady, memory: 10 })])
  _ = tell(edit village, ann, bram)
  village.declare_lie(ann, deed, exaggeration)
  _ = tell(edit village, ann, cleo)
  wait(edit village, 30)
  village.confess(ann, deed)

  (story, confession) = (Meeting { people: [cleo, bram] }, Meeting { people: [cleo, ann] })
  if each(true, false) {
    _ = village.tick([story, confession])
    expect accounts_of(village, cleo) == [(64, [ann, bram, cleo])]
  } else {
    for meeting in [story, confession] { _ = village.tick([meeting]) }
    expect accounts_of(village, cleo) == [(64, [ann, bram, cleo]), (17, [ann, cleo])]
  }

  expect score(village, cleo, wren) == -25
}

test "a thief can be talked out of their own deed" {
  var village = after_theft(1, seen_by([wren]), [(wren, Temperament { ..silent, memory: 200 })])
  wait(edit village, 24)
  for liar in [finn, greta, hob] { village.declare_lie(liar, deed, framing) }
  _ = talk(edit village, [wren, finn, greta, hob])
  expect blame(village, wren)?.0 == dov
}

test "a better route can be forgotten sooner than the one that it replaced" {
  var village = after_theft(1, unusual: [(cleo, Temperament { ..silent, memory: 200 })])
  village.set_trust(cleo, bram, 50)
  village.set_trust(cleo, hob, 100)
  village.set_trust(hob, ann, 41)
  for hearer in [bram, hob] { _ = tell(edit village, ann, hearer) }

  tellers = [bram, hob][..each(1, 2)]
  for teller in tellers { _ = ask(edit village, cleo, teller) }
  expect certainty(village, cleo) == if tellers.has(hob) { 41 } else { 40 }
  wait(edit village, 300)
  expect (village.belief(cleo, deed) is none) == tellers.has(hob)
}

test "where trust is 100, a rumor can outlive everyone's memory" {
  trusting = Temperament { ..steady, trust: 100, memory: 10 }
  var village = after_theft(1, unusual: [(ann, trusting)])
  people = List.filled_by(60, at => PersonId(10 + at))
  for person in people { village.add_person(person, trusting) }
  relay(edit village, [ann] + people)
  expect village.belief(ann, deed) is none and blame(village, people[59]) == (wren, 95)
}
