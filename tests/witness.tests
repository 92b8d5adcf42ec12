import /src/chain { Link }
import /src/story { DeedId, Sighting, Story }
import /src/trail { Trail }
import ./helpers { ann, bram, cleo, dov, edda, seen_by, steady, stranger, theft, village_of, wren }

test "a witness is the source of their own account" {
  var village = village_of(steady)
  deed = village.report_deed("theft", theft, [Sighting { witness: ann, clarity: 60 }])

  [account] = village.accounts(ann, deed) else panic("Ann has one account")
  expect account.chain.links == [Link { person: ann, tick: 0, story: theft }]
  expect account.weight == 60
}

test "only the witnesses know, and not even the doer or the target" {
  var village = village_of(steady)
  deed = village.report_deed("theft", theft, seen_by([ann]))
  expect village.accounts(each(wren, edda, bram), deed).is_empty()
}

test "a witness may miss the doer's face, or mistake it" {
  var village = village_of(steady)
  deed = village.report_deed("theft", theft, [
    Sighting { witness: bram, face: :hidden },
    Sighting { witness: cleo, face: :mistaken_for(dov) },
  ])

  expect village.accounts(bram, deed)[0].chain.last().story == Story { ..theft, doer: none }
  expect village.accounts(cleo, deed)[0].chain.last().story == Story { ..theft, doer: dov }
  expect village.what_happened(deed).truth == theft
}

test "the doer can't be mistaken for a stranger" {
  var village = village_of(steady)
  sightings = [Sighting { witness: ann }, Sighting { witness: bram, face: :mistaken_for(stranger) }]
  expect village.report_deed("theft", theft, sightings) fails :unknown_person(_)
  expect village == village_of(steady)
}

test "asking about a stranger or an unknown deed is refused" {
  expect village_of(steady).accounts(stranger, DeedId(0)) fails :unknown_person(_)
  expect village_of(steady).accounts(ann, DeedId(0)) fails :unknown_deed(_)
}
