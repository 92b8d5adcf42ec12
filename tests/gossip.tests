import /src/meeting { Meeting, Telling }
import /src/story { Story }
import /src/temperament { Temperament }
import /src/trail { Trail }
import ./helpers {
  ann, bram, cleo, dov, meet, relay, route, seen_by, steady, stranger, theft, village_of, wren,
}

test "a story passes from one person to the next, and is believed less at each step" {
  var village = village_of(steady)
  deed = village.report_deed("theft", theft, seen_by([ann]))
  expect meet(edit village, [ann, bram])
    == [Telling { teller: ann, hearer: bram, deed, source: ann, story: theft, novelty: :news }]

  relay(edit village, [bram, cleo])
  account = village.accounts(cleo, deed)[0]
  expect route(account) == [ann, bram, cleo] and account.weight == 64
  expect account.chain.links.map(link => link.tick) == [0, 1, 2]
  expect village.accounts(dov, deed).is_empty()
}

test "a story travels one step in a tick" {
  var village = village_of(steady)
  deed = village.report_deed("theft", theft, seen_by([ann]))
  _ = village.tick([Meeting { people: [ann, bram] }, Meeting { people: [bram, cleo] }])
  expect village.accounts(bram, deed).size == 1 and village.accounts(cleo, deed).is_empty()
}

test "a whole group hears a story, and it's neither repeated nor told back" {
  var village = village_of(steady)
  _ = village.report_deed("theft", theft, seen_by([ann]))
  expect meet(edit village, [ann, bram, cleo]).map(telling => telling.hearer) == [bram, cleo]
  expect meet(edit village, [ann, bram]).is_empty()
}

test "of two routes from one source, the more convincing is kept" {
  var village = village_of(steady)
  deed = village.report_deed("theft", theft, seen_by([ann]))
  relay(edit village, [ann, bram, cleo])
  expect meet(edit village, [ann, cleo])[0].novelty == :same_source
  expect village.accounts(cleo, deed).map(route) == [[ann, cleo]]

  relay(edit village, [bram, dov, cleo])
  expect village.accounts(cleo, deed).map(route) == [[ann, cleo]]
}

test "a second witness is a new source, and the more trusted is listed first" {
  var village = village_of(steady)
  deed = village.report_deed("theft", theft, seen_by([ann, bram]))
  village.set_trust(cleo, bram, 100)
  relay(edit village, [ann, cleo])
  expect meet(edit village, [bram, cleo])[0].novelty == :new_source
  expect village.accounts(cleo, deed).map(account => account.weight) == [95, 80]
}

test "losing trust in the teller or the source discredits what was already heard" {
  var village = village_of(steady)
  deed = village.report_deed("theft", theft, seen_by([ann]))
  relay(edit village, [ann, bram, cleo])
  (distrusted, weight) = each((bram, 8), (ann, 10))
  village.set_trust(cleo, distrusted, 10)
  expect village.accounts(cleo, deed)[0].weight == weight
}

test "nobody is accused to their face, and nobody confesses" {
  var village = village_of(steady)
  _ = village.report_deed("theft", theft, seen_by([ann, wren]))
  expect meet(edit village, [ann, bram, wren]).is_empty()
  expect meet(edit village, [wren, bram]).is_empty()
}

test "a good deed is praised in front of its doer, who isn't told of it" {
  var village = village_of(steady)
  _ = village.report_deed("rescue", Story { ..theft, impact: 50 }, seen_by([ann]))
  expect meet(edit village, [ann, bram, wren]).map(telling => telling.hearer) == [bram]
}

test "chatter is the chance of speaking up" {
  (chatter, low, high) = each((0, 0, 0), (30, 40, 80), (100, 200, 200))
  var spoke = 0
  for seed in 0..200 {
    var village = village_of(Temperament { ..steady, chatter }, seed)
    _ = village.report_deed("theft", theft, seen_by([ann]))
    spoke += meet(edit village, [ann, bram]).size
  }

  expect low <= spoke <= high
}

test "a scandal is usually told before a trifle" {
  var scandals = 0
  for seed in 0..200 {
    var village = village_of(steady, seed)
    _ = village.report_deed("rudeness", Story { ..theft, impact: -5 }, seen_by([ann]))
    murder = village.report_deed("murder", Story { ..theft, impact: -90 }, seen_by([ann]))
    if meet(edit village, [ann, bram])[0].deed == murder { scandals += 1 }
  }

  expect 170 <= scandals < 200
}

test "an empty or lonely meeting is quiet" {
  var village = village_of(steady)
  _ = village.report_deed("theft", theft, seen_by([ann]))
  expect meet(edit village, []).is_empty() and meet(edit village, [ann]).is_empty()
}

test "a bad meeting or a stranger's trust is refused, and changes nothing" {
  var village = village_of(steady)
  _ = village.report_deed("theft", theft, seen_by([ann]))
  before = village
  good = Meeting { people: [ann, bram] }
  expect village.tick([good, Meeting { people: [ann, stranger] }]) fails :unknown_person(_)
  expect village.tick([good, Meeting { people: [ann, ann] }]) fails :listed_twice(_)
  expect village.set_trust(ann, stranger, 5) fails :unknown_person(_)
  expect village.set_trust(stranger, ann, 5) fails :unknown_person(_)
  expect village == before
}

test "a story grows along its chain, and what was said earlier stays as it was" {
  var village = village_of(Temperament { ..steady, embellishment: 100 })
  deed = village.report_deed("theft", theft, seen_by([ann]))
  relay(edit village, [ann, bram, cleo])

  impacts = village.accounts(cleo, deed)[0].chain.links.map(link => link.story.impact)
  expect impacts[2] < impacts[1] < impacts[0] and impacts[0] == theft.impact
  expect village.accounts(ann, deed)[0].chain.last().story == theft
  expect village.what_happened(deed).truth == theft
}

test "a vague teller's hearers all get the same blurred story" {
  var village = village_of(Temperament { ..steady, vagueness: 100 }, each(0..10))
  _ = village.report_deed("theft", theft, seen_by([ann]))
  tellings = meet(edit village, [ann, bram, cleo])
  expect tellings[0].story == tellings[1].story and tellings[0].story.place is none
}
