// How a declared lie is told, and what it does to those who hear it.

import /src/story { DeedId, PersonId, PlaceId, Story }
import /src/temperament { Temperament }
import ./helpers {
  ann, belief_of, bram, cleo, dov, framing, meet, relay, route, seen_by, steady, stranger, theft,
  village_of, wren,
}

test "an invented deed spreads like a real one, with its liar at the head of the chain" {
  var village = village_of(steady)
  deed = village.invent_deed(ann, "theft", theft)
  relay(edit village, [ann, bram, cleo])

  account = village.accounts(cleo, deed)[0]
  expect account.chain.origin == :liar and route(account) == [ann, bram, cleo]
  expect account.weight == 64 and belief_of(village, cleo, deed).story == theft
  expect village.what_happened(deed).truth is none and village.belief(ann, deed) is none
}

test "a lying witness tells only the lie, and still believes their own eyes" {
  var village = village_of(steady)
  deed = village.report_deed("theft", theft, seen_by([ann]))
  village.declare_lie(ann, deed, framing)
  expect meet(edit village, [ann, bram]).map(telling => telling.story) == [framing]
  expect meet(edit village, [ann, bram]).is_empty()
  expect belief_of(village, ann, deed).story == theft and village.what_happened(deed).truth == theft
}

test "someone who changes their story is still one source" {
  var village = village_of(steady)
  deed = village.report_deed("theft", theft, seen_by([ann]))
  relay(edit village, [ann, bram])
  village.declare_lie(ann, deed, framing)
  expect meet(edit village, [ann, bram])[0].novelty == :same_source
  expect belief_of(village, bram, deed).certainty == 80
  expect belief_of(village, bram, deed).story == framing
}

test "exposing a liar lets the truth win" {
  var village = village_of(steady)
  deed = village.report_deed("theft", theft, seen_by([ann]))
  village.declare_lie(bram, deed, framing)
  village.set_trust(cleo, bram, 95)
  relay(edit village, [ann, cleo, bram])
  expect belief_of(village, cleo, deed).story.doer == dov
  village.set_trust(cleo, bram, 0)
  expect belief_of(village, cleo, deed).story.doer == wren
}

test "an exposed liar's version isn't repeated, until they're trusted again" {
  var village = village_of(steady)
  deed = village.report_deed("theft", theft, seen_by([ann]))
  praise = Story { ..theft, impact: 90 }
  village.declare_lie(bram, deed, praise)
  relay(edit village, [bram, ann])
  village.set_trust(ann, bram, 0)
  expect meet(edit village, [ann, cleo]).map(telling => telling.story) == [theft]
  expect meet(edit village, [ann, cleo]).is_empty()

  village.set_trust(ann, bram, 80)
  expect meet(edit village, [ann, cleo]).map(telling => telling.story) == [praise]
  expect village.accounts(cleo, deed).map(account => account.weight) == [80, 64]
}

test "a version is passed on by someone who believes its doer, but not the rest of it" {
  var village = village_of(steady)
  deed = village.report_deed("theft", theft, seen_by([ann]))
  praise = Story { ..theft, place: PlaceId(2), impact: 10 }
  village.declare_lie(bram, deed, praise)
  relay(edit village, [bram, ann])
  held = belief_of(village, ann, deed).story
  expect held.place == theft.place and held.impact < 0

  said = meet(edit village, [ann, cleo]) + meet(edit village, [ann, cleo])
  expect Set.of(said.map(telling => telling.story)) == Set.of([theft, praise])
}

test "five liars talk an ordinary witness round in one tick, and three don't" {
  (count, blamed) = each((3, wren), (5, dov))
  var village = village_of(Temperament {})
  deed = village.report_deed("theft", theft, seen_by([ann]))
  liars = List.filled_by(count, at => PersonId(10 + at))
  for liar in liars {
    village.add_person(liar, steady)
    village.declare_lie(liar, deed, framing)
  }

  _ = meet(edit village, liars + [ann])
  expect belief_of(village, ann, deed).story.doer == blamed
}

test "a liar who stops tells what they know, but the lie lives on" {
  var village = village_of(steady)
  deed = village.report_deed("theft", theft, seen_by([ann]))
  village.declare_lie(ann, deed, framing)
  relay(edit village, [ann, bram])
  village.stop_lying(ann, deed)
  relay(edit village, [ann, cleo])
  expect belief_of(village, bram, deed).story == framing
  expect belief_of(village, cleo, deed).story == theft
}

test "a liar won't slander someone to their face, but may take the blame" {
  var village = village_of(steady)
  deed = village.invent_deed(ann, "theft", framing)
  expect meet(edit village, [ann, bram, dov]).is_empty()
  village.declare_lie(ann, deed, Story { ..theft, doer: ann })
  expect meet(edit village, [ann, bram])[0].story.doer == ann
}

test "a lie that names a stranger or an unknown deed is refused, and changes nothing" {
  var village = village_of(steady)
  deed = village.report_deed("theft", theft, [])
  before = village
  odd = Story { ..theft, doer: stranger }
  expect village.declare_lie(stranger, deed, theft) fails :unknown_person(_)
  expect village.declare_lie(ann, deed, odd) fails :unknown_person(_)
  expect village.declare_lie(ann, DeedId(1), theft) fails :unknown_deed(_)
  expect village.invent_deed(stranger, "theft", theft) fails :unknown_person(_)
  expect village.invent_deed(ann, "theft", odd) fails :unknown_person(_)
  expect village.stop_lying(stranger, deed) fails :unknown_person(_)
  expect village.stop_lying(ann, DeedId(1)) fails :unknown_deed(_)
  expect village == before
}
