import /src/denial { Denial, DenialLink }
import /src/mind { Temperament }
import /src/story { DeedId }
import /village { DenialAccount }
import ./cast { ann, bram, cleo, dov, stranger }
import ./mill {
  after_theft, blame, certainty, deed, denials_of, finn, frame_dov, greta, hob, quiet_village,
  steady, tell, truth, wait, wren,
}

test "an alibi starts at full weight, and sways only its voucher" {
  var village = after_theft()
  frame_dov(edit village, [cleo, greta])
  village.vouch(greta, deed, dov)

  chain = [DenialLink { person: greta, tick: 4 }]
  denial = Denial { deed, kind: :alibi, about: dov, origin: :witness, chain }
  expect village.denials(greta, deed) == [DenialAccount { denial, weight: 100 }]
  expect blame(village, greta) is none and certainty(village, greta) == 80
  expect blame(village, cleo) == (dov, 80) and denials_of(village, cleo).is_empty()
}

test "an alibi for the real doer is a liar's, and doesn't fool its voucher" {
  var village = after_theft()
  village.vouch(ann, deed, wren)
  expect village.denials(ann, deed)[0].denial.origin == :liar
  expect blame(village, ann) == (wren, 100) and village.what_happened(deed).truth == truth
}

test "an alibi for a deed that never happened is a witness's" {
  var village = quiet_village()
  _ = village.invent_deed(finn, "theft", truth)
  _ = tell(edit village, finn, greta)
  village.vouch(greta, deed, wren)
  expect village.denials(greta, deed)[0].denial.origin == :witness and blame(village, greta) is none
}

test "an alibi fades as the gravest story does, and goes with the last story of its deed" {
  var village = after_theft(1, [(ann, Temperament { ..steady, memory: 10 })])
  village.vouch(ann, deed, dov)
  wait(edit village, 25)
  expect denials_of(village, ann) == [(50, [ann])]

  village.vouch(ann, deed, bram)
  expect village.denials(ann, deed).map(each => each.denial.about) == [bram, dov]
  wait(edit village, 1)
  expect village.belief(ann, deed) is none and denials_of(village, ann).is_empty()
}

test "a bad alibi is refused, and leaves the save as it was" {
  var village = after_theft()
  _ = tell(edit village, ann, bram)
  saved = village.save()
  expect village.vouch(bram, deed, bram) fails :own_alibi(_)
  expect village.vouch(hob, deed, dov) fails :knows_nothing(_)
  expect village.vouch(bram, deed, stranger) fails :unknown_person(_)
  expect village.vouch(stranger, deed, dov) fails :unknown_person(_)
  expect village.vouch(bram, DeedId(1), dov) fails :unknown_deed(_)
  expect village.denials(stranger, deed) fails :unknown_person(_)
  expect village.denials(bram, DeedId(1)) fails :unknown_deed(_)
  expect village.save() == saved

  frame_dov(edit village, [])
  expect village.vouch(finn, deed, wren) fails :knows_nothing(_)
}
