import /src/attitude { Attitude }
import /src/mind { Temperament }
import /src/story { Sighting, Story }
import ./cast {
  ann, bram, cleo, dov, edda, player, relay, reliable, seen_by, small_village, stranger, theft,
}

test "a reputation reaches only as far as the story, and is worst with the victim" {
  var village = small_village()
  deed = village.report_deed("theft", theft, seen_by([ann]))
  relay(edit village, [ann, bram, edda])

  expect village.reputation(player).map(attitude => (attitude.villager, attitude.score))
    == [(ann, -40), (bram, -32), (cleo, 0), (dov, 0), (edda, -51)]
  expect village.attitude(edda, player)
    == Attitude { villager: edda, toward: player, score: -51, stance: :hostile, reasons: [deed] }
  expect village.attitude(edda, bram).reasons.is_empty()
}

test "good and bad deeds add up" {
  var village = small_village()
  bad = village.report_deed("theft", theft, seen_by([ann]))
  good = village.report_deed("rescue", Story { ..theft, impact: 70 }, seen_by([ann]))
  attitude = village.attitude(ann, player)
  expect attitude.score == 30 and attitude.stance == :friendly and attitude.reasons == [bad, good]
}

test "trifles add up, though each is worth less than a point" {
  var village = small_village()
  for _ in 0..10 {
    _ = village.report_deed("sneer", Story { ..theft, impact: -1 }, [
      Sighting { witness: ann, clarity: 50 },
    ])
  }

  expect village.attitude(ann, player).score == -5
}

test "a doubted story, an unseen face or a mistaken one costs the real doer nothing" {
  var village = small_village()
  _ = village.report_deed("theft", theft, [
    Sighting { witness: ann, clarity: 30 },
    Sighting { witness: bram, face: :hidden },
    Sighting { witness: cleo, face: :mistaken_for(dov) },
  ])

  expect village.reputation(player).all(attitude => attitude.score == 0)
  expect village.attitude(cleo, dov).score == -40
}

test "a grudge goes with the memory of its cause" {
  var village = small_village(Temperament { ..reliable, memory: 2 })
  _ = village.report_deed("theft", theft, seen_by([ann]))
  for _ in 0..6 { _ = village.tick([]) }
  expect village.attitude(ann, player).score == 0
}

test "strangers have no attitudes and no reputation" {
  expect small_village().attitude(stranger, ann) fails :unknown_person(_)
  expect small_village().attitude(ann, stranger) fails :unknown_person(_)
  expect small_village().reputation(stranger) fails :unknown_person(_)
}
