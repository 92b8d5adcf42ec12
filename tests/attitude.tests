import /src/attitude { Attitude }
import /src/story { Sighting, Story }
import /src/temperament { Temperament }
import ./helpers {
  ann, bram, cleo, dov, edda, finn, greta, hob, relay, seen_by, steady, stranger, theft, village_of,
  wait, wren,
}

test "a reputation reaches only as far as the story, and is worst with the victim" {
  var village = village_of(steady)
  deed = village.report_deed("theft", theft, seen_by([ann]))
  relay(edit village, [ann, bram, edda])

  expect village.reputation(wren).map(attitude => (attitude.villager, attitude.score))
    == [(ann, -40), (bram, -32), (cleo, 0), (dov, 0), (edda, -51), (finn, 0), (greta, 0), (hob, 0)]
  expect village.attitude(edda, wren)
    == Attitude { villager: edda, toward: wren, score: -51, stance: :hostile, reasons: [deed] }
  expect village.attitude(edda, bram).reasons.is_empty()
}

test "good and bad deeds add up" {
  var village = village_of(steady)
  bad = village.report_deed("theft", theft, seen_by([ann]))
  good = village.report_deed("rescue", Story { ..theft, impact: 70 }, seen_by([ann]))
  attitude = village.attitude(ann, wren)
  expect attitude.score == 30 and attitude.stance == :friendly and attitude.reasons == [bad, good]
}

test "trifles add up, though each is worth less than a point" {
  var village = village_of(steady)
  for _ in 0..10 {
    _ = village.report_deed("sneer", Story { ..theft, impact: -1 }, [
      Sighting { witness: ann, clarity: 50 },
    ])
  }

  expect village.attitude(ann, wren).score == -5
}

test "a doubted story, an unseen face or a mistaken one costs the real doer nothing" {
  var village = village_of(steady)
  _ = village.report_deed("theft", theft, [
    Sighting { witness: ann, clarity: 30 },
    Sighting { witness: bram, face: :hidden },
    Sighting { witness: cleo, face: :mistaken_for(dov) },
  ])

  expect village.reputation(wren).all(attitude => attitude.score == 0)
  expect village.attitude(cleo, dov).score == -40
}

test "a grudge goes with the memory of its cause" {
  var village = village_of(Temperament { ..steady, memory: 2 })
  _ = village.report_deed("theft", theft, seen_by([ann]))
  wait(edit village, 6)
  expect village.attitude(ann, wren).score == 0
}

test "strangers have no attitudes and no reputation" {
  expect village_of(steady).attitude(stranger, ann) fails :unknown_person(_)
  expect village_of(steady).attitude(ann, stranger) fails :unknown_person(_)
  expect village_of(steady).reputation(stranger) fails :unknown_person(_)
}
