import /src/meeting { Meeting }
import /src/story { DeedId, Sighting }
import /src/temperament { Temperament }
import ./helpers {
  ann, belief_of, bram, cleo, dov, edda, meet, relay, seen_by, steady, stranger, theft, village_of,
  wren,
}

test "one witness heard by three routes is no surer than by one" {
  var village = village_of(steady)
  deed = village.report_deed("theft", theft, seen_by([ann]))
  _ = meet(edit village, [ann, bram, cleo, dov])
  for teller in [bram, cleo, dov] {
    expect meet(edit village, [teller, edda]).any(telling => telling.hearer == edda)
    expect belief_of(village, edda, deed).certainty == 64
  }
}

test "two witnesses are surer than one" {
  var village = village_of(steady)
  deed = village.report_deed("theft", theft, seen_by([ann, bram]))
  _ = village.tick([Meeting { people: [ann, cleo] }, Meeting { people: [bram, cleo] }])
  expect belief_of(village, cleo, deed).certainty == 96
}

test "nobody is blamed for a deed that isn't believed to have happened" {
  // The two sources come to a hair under 95.5%.
  var village = village_of(Temperament { ..steady, doubt: 95, memory: Int.max_value() })
  deed = village.report_deed("theft", theft, seen_by([ann, bram]))
  village.set_trust(cleo, ann, 10)
  village.set_trust(cleo, bram, 95)
  _ = village.tick([Meeting { people: [ann, cleo] }, Meeting { people: [bram, cleo] }])
  _ = village.tick([])

  held = belief_of(village, cleo, deed)
  expect held.is_believed == (village.attitude(cleo, wren).stance == :wary)
  expect held.suspect?.certainty == held.certainty
}

test "a teller who has two sources passes on the weight of one at a time" {
  var village = village_of(steady)
  deed = village.report_deed("theft", theft, seen_by([ann, bram]))
  _ = village.tick([Meeting { people: [ann, cleo] }, Meeting { people: [bram, cleo] }])
  relay(edit village, [cleo, dov])
  expect belief_of(village, dov, deed).certainty == 64
  relay(edit village, [cleo, dov])
  expect belief_of(village, dov, deed).certainty == 87
}

test "someone who doubts a story keeps it to themselves" {
  var village = village_of(steady)
  deed = village.report_deed("theft", theft, seen_by([ann]))
  village.set_trust(bram, ann, 30)
  relay(edit village, [ann, bram, cleo])
  expect not belief_of(village, bram, deed).is_believed and village.belief(cleo, deed) is none
}

test "trust settles a conflict, and only the winning version is passed on" {
  var village = village_of(steady)
  sightings = [Sighting { witness: ann }, Sighting { witness: bram, face: :mistaken_for(edda) }]
  deed = village.report_deed("theft", theft, sightings)
  _ = village.tick([Meeting { people: [ann, cleo] }, Meeting { people: [bram, cleo] }])
  expect belief_of(village, cleo, deed).story.doer is none
  expect meet(edit village, [cleo, dov]).is_empty()

  (trusted, blamed) = each((ann, wren), (bram, edda))
  village.set_trust(cleo, trusted, 95)
  relay(edit village, [cleo, dov, cleo, dov])
  expect belief_of(village, cleo, deed).story.doer == blamed
  expect village.accounts(dov, deed).map(account => account.chain.source()) == [trusted]
}

test "beliefs are listed by the deed's age, and not by when it was heard" {
  var village = village_of(steady)
  first = village.report_deed("theft", theft, seen_by([ann]))
  second = village.report_deed("theft", theft, seen_by([bram]))
  relay(edit village, [ann, bram])
  expect village.beliefs(bram).map(held => held.deed) == [first, second]
  expect village.beliefs(cleo).is_empty()
}

test "a stranger has no beliefs to ask for" {
  expect village_of(steady).beliefs(stranger) fails :unknown_person(_)
  expect village_of(steady).belief(ann, DeedId(0)) fails :unknown_deed(_)
}
