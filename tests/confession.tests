import /src/chain { Origin }
import /src/meeting { Meeting }
import /src/story { DeedId, PersonId, Sighting, Story }
import /src/temperament { Temperament }
import /village { Village }
import ./helpers {
  after_theft, ann, belief_of, blame, bram, certainty, cleo, deed, denials_of, dov, finn, frame_dov,
  framing, hob, nameless, quiet_village, score, steady, stranger, tell, theft, wait, wren,
}

fn weights(village: Village, villager: PersonId) -> List<(Origin, Int)> {
  village.accounts(villager, deed).map(account => (account.chain.origin, Int(account.weight)))
}

test "a confession undoes an invented deed, for those whom it reaches" {
  var village = quiet_village(each(0..5))
  _ = village.invent_deed(finn, "assault", Story { ..theft, impact: -60 })
  for hearer in [bram, cleo] { _ = tell(edit village, finn, hearer) }
  village.confess(finn, deed)
  expect score(village, bram, wren) == -48 and score(village, cleo, wren) == -48
  expect tell(edit village, finn, hob) == 0

  _ = tell(edit village, finn, bram)
  expect certainty(village, bram) == 16
  _ = tell(edit village, bram, cleo)
  expect denials_of(village, cleo) == [(64, [finn, bram, cleo])] and certainty(village, cleo) == 29
  for hearer in [bram, cleo] {
    expect not belief_of(village, hearer, deed).is_believed and score(village, hearer, wren) == 0
  }

  denial = village.denials(cleo, deed)[0].denial
  expect denial.kind == :confession and denial.about == finn and denial.origin == :witness
}

test "what a liar really witnessed keeps its weight" {
  var village = after_theft(each(0..20))
  village.declare_lie(ann, deed, framing)
  _ = tell(edit village, ann, cleo)
  village.confess(ann, deed)
  expect tell(edit village, ann, cleo) == 2
  expect weights(village, cleo) == [(:witness, 80), (:liar, 16)]
  expect certainty(village, cleo) == 80 and blame(village, cleo) == (wren, 80)
  expect score(village, cleo, wren) == -32 and score(village, cleo, dov) == 0
}

test "a lie that's heard after its confession loses just as much" {
  var village = after_theft(each(0..5))
  _ = tell(edit village, ann, cleo)
  frame_dov(edit village, [bram])
  village.confess(finn, deed)
  _ = tell(edit village, finn, cleo)
  expect blame(village, cleo) == (wren, 80)

  _ = tell(edit village, bram, cleo)
  expect weights(village, cleo) == [(:witness, 80), (:liar, 13)]
  expect certainty(village, cleo) == 83 and blame(village, cleo) == (wren, 77)
}

test "a lie that's declared again fools only those who haven't heard the confession" {
  var village = after_theft()
  _ = tell(edit village, ann, cleo)
  frame_dov(edit village, [])
  village.confess(finn, deed)
  _ = tell(edit village, finn, cleo)
  frame_dov(edit village, [])
  _ = village.tick([Meeting { people: [finn, cleo, hob] }])
  expect weights(village, cleo) == [(:witness, 80), (:liar, 16)]
  expect weights(village, hob) == [(:liar, 80)]
}

test "someone with both a lie and a denial of one deed tells both" {
  var village = after_theft(each(0..5))
  _ = tell(edit village, ann, cleo)
  frame_dov(edit village, [])
  village.confess(finn, deed)
  frame_dov(edit village, [cleo])
  expect weights(village, cleo) == [(:witness, 80), (:liar, 16)]
  expect denials_of(village, cleo) == [(80, [finn, cleo])]
}

test "a confessed lie is passed on at what's left of its weight" {
  var village = after_theft()
  village.declare_lie(finn, deed, theft)
  for teller in [ann, finn] { _ = tell(edit village, teller, bram) }
  village.confess(finn, deed)
  _ = tell(edit village, finn, bram) + tell(edit village, bram, cleo)

  // Bram hands on 16%. She takes 80% of that, and then 64% off for the confession.
  expect weights(village, cleo) == [(:witness, 64), (:liar, 5)]
}

test "a confession leaves the liar's alibis, and their lies about other deeds" {
  var village = after_theft()
  tale = village.invent_deed(finn, "assault", theft)
  _ = tell(edit village, ann, finn)
  frame_dov(edit village, [cleo])
  village.vouch(finn, deed, wren)
  village.confess(finn, deed)
  _ = tell(edit village, finn, cleo)
  expect denials_of(village, cleo) == [(80, [finn, cleo]), (80, [finn, cleo])]
  expect certainty(village, cleo) == 16 and belief_of(village, cleo, tale).certainty == 80
}

test "a liar's own confession outlasts their last story, until it fades" {
  var village = after_theft(1, unusual: [(ann, Temperament { ..steady, memory: 10 })])
  village.declare_lie(ann, deed, framing)
  village.confess(ann, deed)
  village.vouch(ann, deed, dov)
  wait(edit village, 49)
  expect village.belief(ann, deed) is none and denials_of(village, ann) == [(2, [ann])]
  wait(edit village, 1)
  expect denials_of(village, ann).is_empty()
}

test "a true story that comes in the same tick as the confession isn't dropped for the lie" {
  var village = quiet_village(1, [(ann, Temperament { ..steady, memory: 10 })])
  _ = village.report_deed("theft", theft, [Sighting { witness: ann, face: :hidden }])
  _ = tell(edit village, ann, bram)
  village.declare_lie(ann, deed, framing)
  _ = tell(edit village, ann, cleo)

  // Ann forgets what she saw, so that she has only her confession to tell.
  wait(edit village, 30)
  village.confess(ann, deed)
  _ = village.tick([Meeting { people: [bram, cleo] }, Meeting { people: [ann, cleo] }])
  expect weights(village, cleo) == [(:witness, 64), (:liar, 16)]
}

test "a confession brings back the true story, whenever that was heard" {
  var village = after_theft(each(0..40), [Sighting { witness: ann, face: :hidden }])
  if each(true, false) { _ = tell(edit village, ann, cleo) }
  village.declare_lie(ann, deed, framing)
  _ = tell(edit village, ann, cleo)
  expect score(village, cleo, dov) == -32

  village.confess(ann, deed)
  _ = tell(edit village, ann, cleo)
  expect weights(village, cleo) == [(:witness, 80), (:liar, 16)]
  expect certainty(village, cleo) == 80 and belief_of(village, cleo, deed).story == nameless
  expect score(village, cleo, dov) == 0
}

test "confessing to an exaggeration doesn't clear the guilty" {
  var village = after_theft(each(0..5))
  _ = tell(edit village, ann, cleo)
  expect score(village, cleo, wren) == -32

  village.declare_lie(ann, deed, Story { ..theft, impact: -90 })
  _ = tell(edit village, ann, cleo)
  expect score(village, cleo, wren) == -72 and certainty(village, cleo) == 80

  village.confess(ann, deed)
  _ = tell(edit village, ann, cleo)
  expect score(village, cleo, wren) == -32 and certainty(village, cleo) == 80
}

test "only someone who has had a lie declared about the deed can confess" {
  var village = after_theft()
  _ = tell(edit village, ann, bram)
  village.vouch(bram, deed, wren)
  _ = village.invent_deed(hob, "assault", theft)
  saved = village.save()
  for person in [ann, bram, hob] { expect village.confess(person, deed) fails :never_lied(_) }
  expect village.confess(stranger, deed) fails :unknown_person(_)
  expect village.confess(hob, DeedId(2)) fails :unknown_deed(_)
  expect village.save() == saved

  frame_dov(edit village, [])
  village.stop_lying(finn, deed)
  village.confess(finn, deed)
  expect denials_of(village, finn) == [(100, [finn])]
}
