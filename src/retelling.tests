import ./story { PersonId, PlaceId }

const theft = Story { doer: PersonId(1), target: PersonId(2), place: PlaceId(3), impact: -40 }

fn many_tellings(
  story: Story,
  strength: Weight,
  vagueness: Percent,
  embellishment: Percent,
) -> List<Story> {
  var rng = random.new(1)
  List.filled_by(4000, _ => retell(story, strength, vagueness, embellishment, edit rng))
}

fn is_near(count: Int, expected: Int) -> Bool { (count - expected).abs() <= expected / 6 }

test "a careful teller changes nothing" (story: Story, strength: Weight, seed: u64) {
  var rng = random.new(seed)
  expect retell(story, strength, 0, 0, edit rng) == story
}

test "the place slips most often and the doer least, and a faint memory loses twice as much" {
  (strength, places) = each((weight.full, 800), (0, 1600))
  told = many_tellings(theft, strength, 20, 0)
  expect is_near(told.count(story => story.place is none), places)
  expect is_near(told.count(story => story.target is none), places / 2)
  expect is_near(told.count(story => story.doer is none), places / 4)
}

test "embellishment is the chance that a story grows" {
  expect is_near(many_tellings(theft, weight.full, 0, 25).count(story => story != theft), 1000)
}

test "a story grows by up to half, and stays on the scale" {
  (impact, low, high) =
    each((-40, -60, -41), (1, 2, 2), (0, 0, 0), (90, 91, 100), (-100, -100, -100))
  impacts = many_tellings(Story { ..theft, impact }, weight.full, 0, 100).map(story => story.impact)
  expect impacts.min() == low and impacts.max() == high
}
