import /src/denial { Denial, DenialLink }
import /src/meeting { Meeting }
import /src/story { DeedId }
import /src/temperament { Temperament }
import /village { DenialAccount, Village }
import ./helpers {
  after_theft, ann, blame, bram, certainty, cleo, deed, denials_of, dov, finn, frame_dov, greta,
  hob, nameless, quiet_village, score, seen_by, steady, stranger, tell, theft, wait, wren,
}

test "an alibi starts at full weight, and sways only its voucher" {
  var village = after_theft()
  frame_dov(edit village, [cleo, greta])
  village.vouch(greta, deed, dov)

  chain = [DenialLink { person: greta, tick: 4 }]
  denial = Denial { deed, kind: :alibi, about: dov, origin: :witness, chain }
  expect village.denials(greta, deed) == [DenialAccount { denial, weight: 100 }]
  expect blame(village, greta) is none and certainty(village, greta) == 80
  expect blame(village, cleo) == (dov, 80) and denials_of(village, cleo).is_empty()
}

test "an alibi for the real doer is a liar's, and doesn't fool its voucher" {
  var village = after_theft()
  village.vouch(ann, deed, wren)
  expect village.denials(ann, deed)[0].denial.origin == :liar
  expect blame(village, ann) == (wren, 100) and village.what_happened(deed).truth == theft
}

test "an alibi for a deed that never happened is a witness's" {
  var village = quiet_village()
  _ = village.invent_deed(finn, "theft", theft)
  _ = tell(edit village, finn, greta)
  village.vouch(greta, deed, wren)
  expect village.denials(greta, deed)[0].denial.origin == :witness and blame(village, greta) is none
}

test "an alibi fades as the gravest story does, and goes with the last story of its deed" {
  var village = after_theft(1, unusual: [(ann, Temperament { ..steady, memory: 10 })])
  village.vouch(ann, deed, dov)
  wait(edit village, 25)
  expect denials_of(village, ann) == [(50, [ann])]

  village.vouch(ann, deed, bram)
  expect village.denials(ann, deed).map(each => each.denial.about) == [bram, dov]
  wait(edit village, 1)
  expect village.belief(ann, deed) is none and denials_of(village, ann).is_empty()
}

test "a bad alibi is refused, and leaves the save as it was" {
  var village = after_theft()
  _ = tell(edit village, ann, bram)
  saved = village.save()
  expect village.vouch(bram, deed, bram) fails :own_alibi(_)
  expect village.vouch(hob, deed, dov) fails :knows_nothing(_)
  expect village.vouch(bram, deed, stranger) fails :unknown_person(_)
  expect village.vouch(stranger, deed, dov) fails :unknown_person(_)
  expect village.vouch(bram, DeedId(1), dov) fails :unknown_deed(_)
  expect village.denials(stranger, deed) fails :unknown_person(_)
  expect village.denials(bram, DeedId(1)) fails :unknown_deed(_)
  expect village.save() == saved

  frame_dov(edit village, [])
  expect village.vouch(finn, deed, wren) fails :knows_nothing(_)
}

test "an alibi clears a name for whoever hears it, while they trust its voucher" {
  var village = after_theft(each(0..5))
  frame_dov(edit village, [cleo, greta])
  village.vouch(greta, deed, dov)
  expect blame(village, greta) is none
  expect blame(village, cleo) == (dov, 80) and score(village, cleo, dov) == -32

  _ = tell(edit village, greta, cleo)
  expect certainty(village, cleo) == 80 and blame(village, cleo) is none
  expect score(village, cleo, dov) == 0 and denials_of(village, cleo) == [(80, [greta, cleo])]
  denial = village.denials(cleo, deed)[0].denial
  expect denial.kind == :alibi and denial.about == dov and denial.origin == :witness

  village.set_trust(cleo, greta, 0)
  expect blame(village, cleo) == (dov, 80)
}

test "an alibi for one of two suspects leaves the other" {
  var village = after_theft(each(0..5))
  _ = tell(edit village, ann, cleo)
  frame_dov(edit village, [cleo, greta])
  expect certainty(village, cleo) == 96 and blame(village, cleo) is none

  village.vouch(greta, deed, dov)
  _ = tell(edit village, greta, cleo)
  expect certainty(village, cleo) == 96 and blame(village, cleo) == (wren, 80)
  expect score(village, cleo, wren) == -32
}

test "an alibi counts once by two routes, even across a save" {
  var village = after_theft(each(0..5))
  frame_dov(edit village, [bram, hob, greta, cleo])
  village.vouch(greta, deed, dov)
  for hearer in [bram, hob] { _ = tell(edit village, greta, hearer) }
  if each(false, true) { village = Village.load(village.save()) }

  for teller in [bram, hob] {
    expect tell(edit village, teller, cleo) == 1
    expect village.denials(cleo, deed).map(account => account.weight) == [64]
    expect blame(village, cleo) == (dov, 44) and score(village, cleo, dov) == -17
  }
}

test "two false alibis outweigh two witnesses" {
  var village = quiet_village(each(0..5))
  _ = village.report_deed("theft", theft, seen_by([ann, bram]))
  for witness in [ann, bram] { _ = tell(edit village, witness, cleo) }
  expect blame(village, cleo) == (wren, 96)

  for hearer in [greta, hob] { _ = tell(edit village, ann, hearer) }
  village.vouch(greta, deed, wren)
  expect blame(village, greta) == (wren, 80) and tell(edit village, greta, finn) == 0

  _ = tell(edit village, greta, cleo)
  expect denials_of(village, cleo) == [(80, [greta, cleo])] and blame(village, cleo) == (wren, 80)
  expect village.denials(cleo, deed)[0].denial.origin == :liar

  village.vouch(hob, deed, wren)
  _ = tell(edit village, hob, cleo)
  expect blame(village, cleo) is none and certainty(village, cleo) == 96
}

test "a false voucher names the doer again once the alibi has faded" {
  var village = after_theft(1, unusual: [(greta, Temperament { ..steady, memory: 2 })])
  _ = tell(edit village, ann, greta)
  village.vouch(greta, deed, wren)
  for tick in 1..=11 {
    village.declare_lie(finn, deed, theft)
    said = village.tick([Meeting { people: [finn, greta] }, Meeting { people: [greta, cleo] }])
    expect said.stories.any(each => each.hearer == cleo) == (tick == 11)
  }
}

test "a false voucher still tells a story that names nobody, and counts another's false alibi" {
  var village = after_theft()
  village.declare_lie(finn, deed, nameless)
  for teller in [ann, finn] { _ = tell(edit village, teller, greta) }
  village.vouch(greta, deed, wren)
  expect tell(edit village, greta, cleo) == 2
  expect village.accounts(cleo, deed).map(each => each.chain.source()) == [finn]

  village.vouch(ann, deed, wren)
  _ = tell(edit village, ann, greta)
  expect blame(village, greta) is none
}
