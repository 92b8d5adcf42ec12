// The same seed and the same calls give the same game.

import crc
import random { Rng }
import /src/meeting { Meeting }
import /src/story { DeedId, PersonId, PlaceId, Story }
import /src/temperament { Temperament }
import /village { Village }
import ./helpers { seen_by }

fn any_story(edit rng: Rng) -> Story {
  Story {
    doer: PersonId(rng.below(2)),
    target: PersonId(rng.below(2)),
    place: PlaceId(rng.below(2)),
    impact: rng.between(-100, 100),
  }
}

// A checksum of all that's said in a random game, and of what people make of it along the way.
fn fingerprint(seed: u64, has_denials: Bool, is_reloaded: Bool = false) -> u32 {
  var rng = random.new(seed), village = Village(seed), sum: u32 = 0
  var people = List.filled_by(12, at => PersonId(at))
  for person in people { village.add_person(person, Temperament { memory: 20 }) }
  for round in 0..20 {
    _ = village.report_deed("deed", any_story(edit rng), seen_by(people[..3]))
    deed = DeedId(rng.below(round + 1))
    village.declare_lie(people[0], deed, any_story(edit rng))
    village.stop_lying(people[1], deed)
    village.set_trust(people[2], people[3], rng.below(101))
    if has_denials {
      village.vouch(
        people[1],
        DeedId(round),
        PersonId(if people[1] == PersonId(0) { 1 } else { 0 }),
      )
      if round % 3 == 0 { village.confess(people[0], deed) }
    }

    if is_reloaded { village = Village.load(village.save()) }
    for _ in 0..8 {
      rng.shuffle(edit people)
      said = village.tick(people.chunks(3).map(group => Meeting { people: group }))
      for each in said.stories {
        sum = crc.crc32(sum, "{Int(each.hearer)} {Int(each.source)} {each.story.impact};")
      }

      for each in said.denials {
        sum = crc.crc32(sum, "{Int(each.hearer)} {Int(each.source)} {each.kind};")
      }
    }

    scores = village.reputation(PersonId(0)).map(attitude => attitude.score)
    weights = people.flat_map(person => village.accounts(person, deed).map(each => each.weight))
    sum = crc.crc32(sum, "{scores} {weights}")
  }

  sum
}

test "a seed replays exactly, even if the game is saved and loaded along the way" {
  (seed, has_denials) = (u64(each(1..4)), each(false, true))
  played = fingerprint(seed, has_denials)
  expect fingerprint(seed, has_denials) == played
  expect fingerprint(seed, has_denials, is_reloaded: true) == played
  expect fingerprint(seed + 1, has_denials) != played
}
