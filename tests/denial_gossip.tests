// Who tells a denial to whom, and what it's worth when it arrives.

import /src/meeting { DenialTelling, Meeting }
import /src/story { PersonId, Story }
import /src/temperament { Temperament }
import /village { Village }
import ./helpers {
  after_theft, ann, blame, bram, cleo, deed, denials_of, dov, finn, frame_dov, greta, hob, seen_by,
  steady, talk, tell, theft, wait,
}

// Finn has accused Dov to four people, and Greta has vouched for him.
fn after_alibi(seed: Int = 1, unusual: [(PersonId, Temperament)] = []) -> Village {
  var village = after_theft(seed, unusual: unusual)
  frame_dov(edit village, [greta, cleo, bram, hob])
  village.vouch(greta, deed, dov)
  village
}

test "a denial is reported apart from stories, and goes only to those who remember the deed" {
  var village = after_alibi()
  telling = DenialTelling {
    teller: greta,
    hearer: cleo,
    deed,
    source: greta,
    kind: :alibi,
    about: dov,
    is_new: true,
  }

  said = talk(edit village, [greta, cleo, dov, finn])
  expect said.stories.is_empty() and said.denials == [telling]

  // Dov has no story of it until this tick is over.
  expect talk(edit village, [ann, greta, dov]).denials.map(told => told.hearer) == [ann]
  expect talk(edit village, [greta, dov]).denials == [DenialTelling { ..telling, hearer: dov }]
}

test "a denial isn't told twice or back along its chain, unless it's given again" {
  var village = after_alibi()
  expect tell(edit village, greta, bram) == 1 and tell(edit village, bram, hob) == 1
  expect talk(edit village, [hob, bram, greta]).denials.map(told => told.teller) == [greta]
  expect talk(edit village, [bram, greta]).denials.is_empty()

  village.vouch(greta, deed, dov)
  expect talk(edit village, [bram, greta]).denials.map(told => told.is_new) == [false]
  expect village.denials(bram, deed)[0].denial.chain[0]
    == village.denials(greta, deed)[0].denial.chain[0]
}

test "a denial is worth no more than its source's word, or than 95%" {
  var village = after_alibi()
  _ = tell(edit village, greta, bram) + tell(edit village, bram, cleo)
  village.set_trust(bram, greta, 100)
  village.set_trust(cleo, greta, 50)
  expect denials_of(village, bram) == [(95, [greta, bram])]
  expect denials_of(village, cleo) == [(50, [greta, bram, cleo])]
}

test "the better of two routes is kept, whichever comes first" {
  var village = after_alibi()
  _ = tell(edit village, greta, bram)
  for teller in each([greta, bram], [bram, greta]) { _ = tell(edit village, teller, cleo) }
  expect denials_of(village, cleo) == [(80, [greta, cleo])]
}

test "a denial counts at any weight, but is only told above its holder's doubt" {
  var village = after_alibi()
  _ = tell(edit village, greta, bram)
  trust = each(30, 31)
  village.set_trust(bram, greta, trust)
  _ = tell(edit village, bram, cleo)
  expect blame(village, bram) == (dov, 71) and denials_of(village, cleo).is_empty() == (trust == 30)
}

test "a denial takes the speaker's turn, as often as the gravest story does" {
  var denials = 0
  for seed in 0..400 {
    var village = after_alibi(seed)
    _ = village.report_deed("murder", Story { ..theft, impact: -100 }, seen_by([greta]))
    said = talk(edit village, [greta, cleo])
    expect said.stories.size + said.denials.size == 1
    denials += said.denials.size
  }

  expect 170 < denials < 230
}

test "a denial that arrives as the last story fades is kept only if another story comes too" {
  var village = after_alibi(1, [(hob, Temperament { ..steady, memory: 1, chatter: 0 })])
  wait(edit village, 1)
  tellers = [greta, ann][..each(1, 2)]
  said = village.tick(tellers.map(teller => Meeting { people: [teller, hob] }))
  expect said.denials.size == 1 and denials_of(village, hob).size == said.stories.size
  expect (village.belief(hob, deed) is none) == (tellers.size == 1)
}
