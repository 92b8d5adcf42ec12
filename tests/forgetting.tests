import /src/story { Story }
import /src/temperament { Temperament }
import /village { Village }
import ./helpers {
  ann, belief_of, bram, meet, relay, route, seen_by, steady, theft, village_of, wait,
}

const forgetful = Temperament { ..steady, memory: 10 }
const trifle = Story { ..theft, impact: 0 }

test "a memory fades, is doubted, and then is gone" {
  var village = village_of(forgetful)
  deed = village.report_deed("stumble", trifle, seen_by([ann]))
  wait(edit village, 4)
  expect belief_of(village, ann, deed).certainty == 60
  wait(edit village, 3)
  expect not belief_of(village, ann, deed).is_believed
  wait(edit village, 3)
  expect village.beliefs(ann).is_empty() and village.accounts(ann, deed).is_empty()
  expect village.what_happened(deed).truth == trifle
}

test "a graver deed is remembered for longer" {
  (impact, ticks) = each((0, 10), (25, 20), (-100, 50), (100, 50))
  var village = village_of(forgetful)
  deed = village.report_deed("deed", Story { ..theft, impact }, seen_by([ann]))
  wait(edit village, ticks - 1)
  expect village.belief(ann, deed) is not none
  wait(edit village, 1)
  expect village.belief(ann, deed) is none
}

test "a chain outlasts its witness's memory" {
  var village = Village(1)
  village.add_person(ann, forgetful)
  village.add_person(bram, steady)
  story = Story { doer: none, target: none, place: none, impact: 0 }
  deed = village.report_deed("stumble", story, seen_by([ann]))
  relay(edit village, [ann, bram])
  wait(edit village, 20)
  expect village.belief(ann, deed) is none
  expect village.accounts(bram, deed).map(route) == [[ann, bram]]

  // Her own story can't come back to her as news.
  expect meet(edit village, [ann, bram]).is_empty()
}

test "even the shortest memory lasts for one tick's talk" {
  var village = village_of(Temperament { ..steady, memory: 1 })
  deed = village.report_deed("stumble", trifle, seen_by([ann]))
  relay(edit village, [ann, bram])
  expect village.belief(ann, deed) is none and belief_of(village, bram, deed).certainty == 80
}

test "the longest memory doesn't overflow" {
  var village = village_of(Temperament { ..steady, memory: Int.max_value() })
  deed = village.report_deed("theft", theft, seen_by([ann]))
  wait(edit village, 100)
  expect belief_of(village, ann, deed).certainty == 100
}
