import /src/chain { Link }
import /src/story { DeedId, Sighting, Story }
import ./cast { ann, bram, cleo, dov, edda, player, seen_by, small_village, stranger, theft }

test "a witness is the source of their own account" {
  var village = small_village()
  deed = village.report_deed("theft", theft, [Sighting { witness: ann, clarity: 60 }])

  [account] = village.accounts(ann, deed) else panic("Ann has one account")
  expect account.chain.links == [Link { person: ann, tick: 0, story: theft }]
  expect account.weight == 60
}

test "only the witnesses know, and not even the doer or the target" {
  var village = small_village()
  deed = village.report_deed("theft", theft, seen_by([ann]))
  expect village.accounts(each(player, edda, bram), deed).is_empty()
}

test "a witness may miss the doer's face, or mistake it" {
  var village = small_village()
  deed = village.report_deed("theft", theft, [
    Sighting { witness: bram, face: :hidden },
    Sighting { witness: cleo, face: :mistaken_for(dov) },
  ])

  expect village.accounts(bram, deed)[0].chain.last().story == Story { ..theft, doer: none }
  expect village.accounts(cleo, deed)[0].chain.last().story == Story { ..theft, doer: dov }
  expect village.what_happened(deed).truth == theft
}

test "the doer can't be mistaken for a stranger" {
  var village = small_village()
  sightings = [Sighting { witness: ann }, Sighting { witness: bram, face: :mistaken_for(stranger) }]
  expect village.report_deed("theft", theft, sightings) fails :unknown_person(_)
  expect village == small_village()
}

test "asking about a stranger or an unknown deed is refused" {
  expect small_village().accounts(stranger, DeedId(0)) fails :unknown_person(_)
  expect small_village().accounts(ann, DeedId(0)) fails :unknown_deed(_)
}
