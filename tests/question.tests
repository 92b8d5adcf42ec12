import /src/meeting { Meeting, Question, Talk, Telling }
import /src/story { DeedId, PlaceId, Sighting, Story }
import /src/temperament { Temperament }
import /village { Village }
import ./helpers {
  accounts_of, after_theft, ann, ask, ask_among, belief_of, blame, bram, certainty, cleo, deed,
  denials_of, dov, edda, finn, framing, greta, hob, nameless, quiet_village, score, seen_by,
  silence, steady, stories, stranger, talk, tell, theft, wren,
}

const rescue = Story { doer: dov, target: none, place: none, impact: 30 }
const hooded_and_clear = [Sighting { witness: ann, face: :hidden }, Sighting { witness: hob }]

test "a silent, vague and boastful witness gives a straight answer, and gives it again" {
  shy = Temperament { ..steady, chatter: 0, vagueness: 100, embellishment: 100 }
  var village = after_theft(each(0..20), unusual: [(ann, shy)])
  expect talk(edit village, [ann, cleo]) == silence

  told = Telling { teller: ann, hearer: cleo, deed, source: ann, story: theft, novelty: :news }
  for telling in [told, Telling { ..told, novelty: :same_source }] {
    expect ask(edit village, cleo, ann) == Talk { stories: [telling], denials: [] }
    expect certainty(village, cleo) == 80 and accounts_of(village, cleo) == [(80, [ann, cleo])]
    expect score(village, cleo, wren) == -32
  }
}

test "someone who's asked speaks of no other deed, however grave" {
  var village = after_theft(each(0..20))
  murder = village.report_deed("murder", Story { ..theft, doer: hob, impact: -100 }, seen_by([ann]))
  for _ in 0..3 {
    expect ask(edit village, cleo, ann).stories.map(each => each.deed) == [deed]
  }

  expect village.belief(cleo, murder) is none
}

test "an answer is one telling, with the chain and weight of the most convincing account" {
  var village = after_theft(each(0..5), seen_by([ann, hob]))
  village.set_trust(bram, hob, 50)
  for teller in [hob, ann] { _ = tell(edit village, teller, bram) }
  expect blame(village, bram) == (wren, 90)

  expect stories(ask(edit village, cleo, bram)) == [theft]
  expect accounts_of(village, cleo) == [(64, [ann, bram, cleo])]
  expect score(village, cleo, wren) == -25
}

test "an answer leaves out a name that's been cleared, and a liar answers with their lie" {
  var village = after_theft(each(0..20))
  village.declare_lie(finn, deed, framing)
  for hearer in [bram, greta] { _ = tell(edit village, finn, hearer) }
  village.vouch(greta, deed, dov)
  _ = tell(edit village, greta, bram)
  expect blame(village, bram) is none

  expect stories(ask(edit village, cleo, bram)) == [nameless]
  expect certainty(village, cleo) == 64 and accounts_of(village, cleo) == [(64, [finn, bram, cleo])]
  expect belief_of(village, cleo, deed).suspect is none and denials_of(village, cleo).is_empty()

  expect stories(ask(edit village, cleo, finn)) == [framing]
  expect blame(village, cleo) == (dov, 80) and score(village, cleo, dov) == -32
}

test "someone with no chatter answers, but not back along the chain" {
  var village = after_theft(each(0..5))
  _ = tell(edit village, ann, cleo)
  _ = ask(edit village, bram, cleo)
  expect blame(village, bram) == (wren, 64)
  expect accounts_of(village, bram) == [(64, [ann, cleo, bram])]
  expect ask(edit village, ann, cleo) == silence
}

test "someone who knows only of another deed says nothing" {
  var village = after_theft(each(0..5))
  _ = village.report_deed("rescue", rescue, seen_by([hob]))
  expect ask(edit village, cleo, hob) == silence
}

test "someone who doesn't believe the deed says nothing" {
  var village = after_theft(each(0..5))
  village.set_trust(bram, ann, 20)
  _ = tell(edit village, ann, bram)
  expect ask(edit village, cleo, bram) == silence
}

test "nobody answers by accusing someone to their face" {
  var village = after_theft(each(0..5))
  expect ask(edit village, wren, ann) == silence
  expect ask_among(edit village, [cleo, wren, ann], ann) == silence
}

test "a false voucher says nothing, and doesn't answer with the alibi" {
  var village = after_theft(each(0..5))
  village.vouch(ann, deed, wren)
  expect ask(edit village, cleo, ann) == silence

  var informed = after_theft(1, seen_by([ann, cleo]))
  informed.vouch(ann, deed, wren)
  expect ask(edit informed, cleo, ann) == silence
}

test "the others take their turns, and an answer counts as having told them" {
  var village = after_theft(each(0..20))
  rescued = village.report_deed("rescue", rescue, seen_by([bram]))
  said = ask_among(edit village, [ann, bram, cleo], ann)
  expect said.stories.map(each => (each.teller, each.hearer, each.deed))
    == [(ann, bram, deed), (ann, cleo, deed), (bram, ann, rescued), (bram, cleo, rescued)]
  expect blame(village, bram) == (wren, 80) and blame(village, cleo) == (wren, 80)

  for people in [[ann, bram][..], [ann, cleo], [ann, bram, cleo]] {
    expect not talk(edit village, people).stories
      .any(each => each.teller == ann and each.deed == deed)
  }
}

test "a witness who saw a hood answers with the name that they've since been told" {
  var village = after_theft(each(0..5), hooded_and_clear)
  _ = tell(edit village, hob, ann)
  expect stories(ask(edit village, cleo, ann)) == [theft]
  expect accounts_of(village, cleo) == [(64, [hob, ann, cleo])]
  expect score(village, cleo, wren) == -25
}

test "an account with the name answers, though one without it is listed first at the same percent" {
  var village = after_theft(each(0..5), [
    Sighting { witness: ann, clarity: 96, face: :hidden },
    Sighting { witness: hob },
  ])
  for teller in [ann, hob] {
    village.set_trust(cleo, teller, 100)
    _ = tell(edit village, teller, cleo)
  }

  expect accounts_of(village, cleo) == [(95, [ann, cleo]), (95, [hob, cleo])]
  _ = ask(edit village, bram, cleo)
  expect blame(village, bram) == (wren, 76) and score(village, bram, wren) == -30
  expect accounts_of(village, bram) == [(76, [hob, cleo, bram])]
}

test "a name from a weaker source goes by its own chain, and isn't counted twice" {
  var village = after_theft(1, hooded_and_clear)
  village.set_trust(bram, hob, 50)
  for teller in [hob, ann] { _ = tell(edit village, teller, bram) }
  expect blame(village, bram) == (wren, 50)

  expect stories(ask(edit village, cleo, bram)) == [theft]
  expect accounts_of(village, cleo) == [(40, [hob, bram, cleo])]
  expect Village.load(village.save()) == village

  _ = ask(edit village, cleo, hob)
  expect blame(village, cleo) == (wren, 80)
}

test "if the account with the name can't be given, one without it doesn't take its place" {
  var village = after_theft(1, hooded_and_clear)
  for teller in [ann, hob] { _ = tell(edit village, teller, cleo) }
  expect ask(edit village, each(wren, hob), cleo).stories.all(each => each.teller != cleo)
}

test "an answer leaves out a target and a place that its account lacks, or is outvoted on" {
  var village = after_theft(1, [ann, hob].map(witness => Sighting { witness, face: :hidden }))
  bare = Story { doer: dov, target: none, place: none, impact: -70 }
  village.declare_lie(finn, deed, each(bare, Story { ..bare, target: greta, place: PlaceId(2) }))
  for teller in [ann, hob, finn] { _ = tell(edit village, teller, bram) }
  expect belief_of(village, bram, deed).story == Story { ..framing, impact: -50 }

  expect stories(ask(edit village, cleo, bram)) == [bare]
  expect accounts_of(village, cleo) == [(64, [finn, bram, cleo])]
}

test "an answer takes nothing from a lie that its teller rejects" {
  var village = quiet_village(each(0..5))
  good_turn = Story { ..theft, impact: 30 }
  _ = village.report_deed("good turn", good_turn, seen_by([ann, hob]))
  village.declare_lie(finn, deed, Story { ..framing, impact: -100 })
  for teller in [finn, ann, hob] { _ = tell(edit village, teller, bram) }
  _ = tell(edit village, ann, cleo)
  expect score(village, cleo, wren) == 24

  said = ask(edit village, cleo, bram)
  expect said.stories.map(each => (each.source, each.story)) == [(ann, good_turn)]
  expect score(village, cleo, wren) == 24
}

test "a question about an unknown deed, or put to someone who isn't there, refuses the whole tick" {
  var village = after_theft()
  saved = village.save()
  (chat, pair) = (Meeting { people: [ann, bram] }, Meeting { people: [cleo, hob] })
  unknown = Question { deed: DeedId(each(-1, 1)), asked: hob }
  expect village.tick([chat, Meeting { ..pair, question: unknown }]) fails :unknown_deed(_)
  expect village.save() == saved

  absent = Question { deed, asked: each(ann, stranger) }
  expect village.tick([chat, Meeting { ..pair, question: absent }]) fails :not_at_meeting(_)
  expect village.save() == saved and village.belief(bram, deed) is none
}

test "a liar answers just as declared, whatever they know and however they usually talk" {
  boastful = Temperament { ..steady, chatter: 0, vagueness: 100, embellishment: 100 }
  var village = after_theft(each(0..20), unusual: [(ann, boastful)])
  village.declare_lie(ann, deed, framing)
  for _ in 0..2 { expect stories(ask(edit village, cleo, ann)) == [framing] }
  expect ask(edit village, dov, ann) == silence

  village.confess(ann, deed)
  said = ask(edit village, cleo, ann)
  expect stories(said) == [theft] and said.denials.is_empty()
}

test "nobody owns up when they're asked, unless that's their lie" {
  var village = after_theft(1, seen_by([wren]))
  expect ask(edit village, cleo, wren) == silence
  village.declare_lie(wren, deed, theft)
  expect stories(ask(edit village, cleo, wren)) == [theft]
}

test "an answer passes over its chain and the doer of a good deed, and the rest hear it" {
  var village = quiet_village()
  _ = village.report_deed("rescue", rescue, seen_by([ann]))
  _ = tell(edit village, ann, cleo)
  said = ask_among(edit village, [ann, dov, cleo, wren], cleo)
  expect said.stories.filter(each => each.teller == cleo).map(each => each.hearer) == [wren]
}

test "someone who's torn over the doer names nobody, and so may answer the doer or vouch for them" {
  var village =
    after_theft(1, [Sighting { witness: ann }, Sighting { witness: hob, face: :mistaken_for(dov) }])

  for teller in [ann, hob] { _ = tell(edit village, teller, cleo) }
  if each(false, true) { village.vouch(cleo, deed, wren) }
  expect stories(ask(edit village, wren, cleo)) == [nameless]
  expect accounts_of(village, wren) == [(64, [ann, cleo, wren])]
}

test "the impact is the account's, and not the one that's believed" {
  var village = after_theft()
  village.declare_lie(finn, deed, Story { ..theft, impact: -80 })
  for teller in [ann, finn] { _ = tell(edit village, teller, cleo) }
  expect belief_of(village, cleo, deed).story.impact == -60
  expect stories(ask(edit village, bram, cleo)) == [theft]
}

test "of two accounts that show one weight, the first listed answers, and no other stands in" {
  var village = after_theft(1, seen_by([ann, hob]))

  // Hob's is fresher, and so a little weightier.
  for teller in [ann, hob] { _ = tell(edit village, teller, cleo) }
  expect accounts_of(village, cleo) == [(80, [ann, cleo]), (80, [hob, cleo])]
  expect ask(edit village, bram, cleo).stories.map(each => each.source) == [ann]
  expect ask(edit village, ann, cleo).stories.all(each => each.teller != cleo)
}

test "a source keeps its place among those at one percent when another route comes from it" {
  var village = after_theft(1, seen_by([ann, hob]))
  for asked in [ann, hob] { _ = ask(edit village, cleo, asked) }
  village.declare_lie(ann, deed, theft)
  _ = ask(edit village, cleo, ann)
  expect village.accounts(cleo, deed)
      .map(each => (each.weight, each.chain.source(), each.chain.origin))
    == [(80, ann, :liar), (80, ann, :witness), (80, hob, :witness)]

  _ = ask(edit village, bram, cleo)
  expect village.accounts(bram, deed).map(each => each.chain.origin) == [:liar]
}

test "a first account with no weight isn't passed on, though others make the deed believed" {
  glimpses = [ann, hob, greta].map(witness => Sighting { witness, clarity: 1 })
  credulous = Temperament { ..steady, doubt: 0, trust: 40 }
  var village = after_theft(1, glimpses, [ann, hob, greta, bram].map(person => (person, credulous)))
  village.set_trust(bram, ann, 0)
  for teller in [ann, hob, greta] { _ = ask(edit village, bram, teller) }
  expect belief_of(village, bram, deed).is_believed
  expect accounts_of(village, bram)[0] == (0, [ann, bram])
  expect ask(edit village, cleo, bram) == silence
}

test "a question holds only for its own meeting" {
  var village = after_theft(each(0..5))
  rescued = village.report_deed("rescue", rescue, seen_by([hob]))
  said = village.tick([
    Meeting { people: [cleo, hob], question: Question { deed, asked: hob } },
    Meeting { people: [wren, hob] },
  ])

  expect said.stories.map(each => (each.hearer, each.deed)) == [(wren, rescued)]
}
