import random { Rng }

const ann = PersonId(1)
const bram = PersonId(2)
const vague = Story { doer: none, target: none, place: none, impact: -40 }
const by_ann = Story { ..vague, doer: ann }
const by_bram = Story { ..vague, doer: bram }

// A source that was heard by one route.
fn lone(story: Story, worth: Weight) -> Testimony {
  Testimony(Voice { story, weight: worth, strength: worth })
}

fn weighed(said: [(Story, Int)], alibis: [(PersonId, Int)] = []) -> Belief {
  sources = said.map(((story, percent)) => lone(story, weight.of_percent(percent)))
  against = alibis.map(((value, percent)) => Vote { value, weight: weight.of_percent(percent) })
  weigh(DeedId(0), sources, against, 30)
}

test "a story is believed only above the listener's doubt" {
  expect weighed([(by_ann, 31)]).is_believed and weighed([(by_ann, 31)]).story == by_ann

  doubted = weighed([(by_ann, 30)])
  expect not doubted.is_believed and doubted.story.doer is none
  expect doubted.suspect == Suspect { person: ann, certainty: 30 }
}

test "two weak sources confirm each other" {
  both = weighed([(by_ann, 20), (by_ann, 25)])
  expect both.certainty == 40 and both.is_believed and both.story == by_ann
}

test "the more trusted version wins, but less surely" {
  said = each([(by_ann, 80), (by_bram, 50)], [(by_bram, 50), (by_ann, 80)])
  expect weighed(said).suspect == Suspect { person: ann, certainty: 60 }
}

test "several sources can outweigh one that's more trusted" {
  expect weighed([(by_ann, 70), (by_bram, 60), (by_bram, 60)]).story.doer == bram
}

test "a tie leaves someone sure that it happened, but not of who did it" {
  torn = weighed([(by_ann, 80), (by_bram, 80)])
  expect torn.is_believed and torn.story.doer is none and torn.suspect?.certainty == 0
}

test "a crowd can't talk a witness out of a clear, fresh sight" {
  crowd = List.filled(100, (by_bram, 95))
  expect weighed(crowd + [(by_ann, 100)]).suspect == Suspect { person: ann, certainty: 100 }
}

test "a source who saw no face confirms the deed, but not the name" {
  held = weighed([(vague, 90), (by_ann, 20)])
  expect held.certainty == 92 and held.story.doer is none and held.suspect?.certainty == 20
}

test "details are pieced together, but not from a version that's rejected" {
  held = weighed([
    (Story { ..by_ann, impact: -20 }, 90),
    (Story { ..vague, place: PlaceId(1), impact: -50 }, 45),
    (Story { doer: bram, target: ann, place: PlaceId(2), impact: -100 }, 50),
  ])

  expect held.story == Story { doer: ann, target: none, place: PlaceId(1), impact: -30 }
}

test "a source with no weight changes nothing that's believed" (story: Story) {
  held = weighed([(story, 0), (by_ann, 60)])
  expect held.story == by_ann and held.certainty == 60
  expect weighed([(story, 0)]).story == Story { ..vague, impact: 0 }
}

test "a larger crowd outweighs a smaller one, however large both are" {
  size = each(1, 20, 1000)
  smaller = List.filled(size, (by_bram, 75))
  expect weighed(smaller + List.filled(size, (by_ann, 75))).suspect?.certainty == 0
  expect weighed(smaller + List.filled(size + 1, (by_ann, 75))).suspect
    == Suspect { person: ann, certainty: 75 }
  expect weighed(smaller + List.filled(size + 50, (by_ann, 75))).suspect
    == Suspect { person: ann, certainty: 100 }
}

test "a lone source's name is exactly as sure as the source" (worth: Weight) {
  held = weigh(DeedId(0), [lone(by_ann, worth)], [], 30)
  expect held.suspect?.certainty == held.certainty
}

// Weights at or just under a multiple of 5% often add up to where a percent rounds either way.
fn edgy_source(story: Story, edit rng: Rng) -> Testimony {
  lone(story, weight.of_percent(5 * rng.between(1, 19)) - rng.below(3))
}

const in_full = Story { ..by_ann, target: bram, place: PlaceId(1) }

test "no detail is surer than the deed itself, however the sources round" (seed: u64) {
  var rng = random.new(seed)
  stories = [in_full, in_full, by_ann, by_bram, vague]
  for _ in 0..100 {
    sources = List.filled_by(rng.between(1, 4), _ => edgy_source(stories[rng.below(5)], edit rng))
    certainty = weigh(DeedId(0), sources, [], 0).certainty
    doubted = weigh(DeedId(0), sources, [], certainty)
    expect not doubted.is_believed and vague.covers(doubted.story)
    expect (doubted.suspect?.certainty else 0) <= certainty
  }
}

test "a name that every source gives is just as sure as the deed" (seed: u64) {
  var rng = random.new(seed)
  for _ in 0..100 {
    sources = List.filled_by(rng.between(1, 4), _ => edgy_source(by_ann, edit rng))
    held = weigh(DeedId(0), sources, [], 30)
    expect held.suspect?.certainty == held.certainty
  }
}

test "an alibi takes as much off a name as a rival would" (support: Percent, alibi: Percent) {
  held = weighed([(by_ann, support)], [(ann, alibi)])
  rivaled = weighed([(by_ann, support), (by_bram, alibi)])
  expect held.certainty == support
  expect held.suspect?.certainty == if alibi < support { rivaled.suspect?.certainty } else { 0 }
}

test "an alibi comes off before names are compared, and stops at zero" {
  said = [(by_ann, 70), (by_bram, 80)]
  expect weighed(said, [(bram, 60)]).suspect == Suspect { person: ann, certainty: 40 }
  expect weighed(said, [(bram, each(80, 95, 100))]).suspect
    == Suspect { person: ann, certainty: 70 }
}

test "vouchers add up as sources do, and only for the person whom they clear" {
  expect weighed([(by_ann, 90)], [(ann, 50), (bram, 95), (ann, 50)]).suspect?.certainty == 60
}

test "a crowd of vouchers cancels as large a crowd of accusers, and no more" {
  size = each(1, 20, 1000)
  (accusers, vouchers) = (List.filled(size, (by_ann, 75)), List.filled(size, (ann, 75)))
  expect weighed(accusers, vouchers).suspect?.certainty == 0

  said = accusers + accusers + List.filled(size, (by_bram, 75)) + [(by_ann, 75)]
  expect weighed(said, vouchers).suspect == Suspect { person: ann, certainty: 75 }
}
