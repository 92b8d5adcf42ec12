// One source's story, heard by several routes that don't all give the same details.

import random
import /src/meeting { Meeting }
import /src/story { PersonId, PlaceId, Story }
import /src/temperament { Temperament }
import /src/trail { Trail }
import /village { Village }
import ./helpers {
  ann, belief_of, bram, cleo, deed, dov, edda, meet, mill, relay, route, seen_by, silent, steady,
  village_of, wait, wren,
}

const bare_theft = Story { doer: wren, target: none, place: none, impact: -40 }
const seeds = 60

// Only Ann may be vague, and then the seed decides each time whether she names Wren.
fn after_bare_theft(seed: Int, witnesses: [PersonId] = [ann], vagueness: Int = 100) -> Village {
  var village =
    village_of(steady, seed, [(wren, silent), (ann, Temperament { ..steady, vagueness })])
  _ = village.report_deed("theft", bare_theft, seen_by(witnesses))
  village
}

// The two meet for one tick. Returns whom the teller named.
fn name_given(edit village: Village, teller: PersonId, hearer: PersonId) -> PersonId? {
  telling = meet(edit village, [teller, hearer])[0]
  expect telling.teller == teller
  telling.story.doer
}

// Cleo gets the name through Bram, and then hears from Ann. This is none if Ann's tellings fall
// otherwise.
fn told_twice(seed: Int, named_again: PersonId?, witnesses: [PersonId] = [ann]) -> Village? {
  var village = after_bare_theft(seed, witnesses)
  if name_given(edit village, ann, bram) != wren { return none }
  relay(edit village, [bram, cleo])
  [again] = meet(edit village, [ann, cleo]) else panic("Ann tells Cleo")
  expect again.novelty == :same_source
  if again.story.doer == named_again { village } else { none }
}

// How sure someone is that it happened, how sure that it was Wren, and their score for that.
fn verdict(village: Village, villager: PersonId) -> (Int, Int?, Int) {
  held = belief_of(village, villager, deed)
  blame: Int? = if held.story.doer == wren { held.suspect?.certainty } else { none }
  (held.certainty, blame, village.attitude(villager, wren).score)
}

test "a name outlasts a more convincing telling that leaves it out" {
  village = told_twice(each(0..seeds), none) else return
  expect verdict(village, cleo) == (80, 64, -25)
  expect village.attitude(cleo, wren).stance == :wary
  expect village.accounts(cleo, deed)
      .map(account => (route(account), account.weight, account.chain.last().story.doer))
    == [([ann, cleo], 80, none), ([ann, bram, cleo], 64, wren)]
}

test "a name is learned from a less convincing telling" {
  var village = after_bare_theft(each(0..seeds))
  if name_given(edit village, ann, bram) != wren or name_given(edit village, ann, cleo) == wren {
    return
  }

  relay(edit village, [bram, cleo])
  expect verdict(village, cleo) == (80, 64, -25)
  expect village.accounts(cleo, deed).map(route) == [[ann, cleo], [ann, bram, cleo]]
}

test "a name that's given again counts as its better route" {
  village = told_twice(each(0..seeds), wren) else return
  expect verdict(village, cleo) == (80, 80, -32)
}

test "a third route confirms neither the deed nor the name" {
  var village = told_twice(each(0..seeds), none) else return
  if name_given(edit village, ann, dov) != wren { return }
  expect name_given(edit village, dov, cleo) == wren
  expect verdict(village, cleo) == (80, 64, -25)
}

test "a second witness confirms both the deed and the name" {
  var village = told_twice(each(0..seeds), none, [ann, dov]) else return
  relay(edit village, [dov, cleo])
  expect verdict(village, cleo) == (96, 93, -37)
}

test "the route behind a name is reweighed by trust, and is saved" {
  var village = told_twice(each(0..seeds), none) else return
  village.set_trust(cleo, bram, 0)
  expect verdict(village, cleo) == (80, none, 0)
  expect belief_of(village, cleo, deed).story.doer is none
  village.set_trust(cleo, bram, 80)
  expect verdict(village, cleo) == (80, 64, -25)
  expect verdict(Village.load(village.save()), cleo) == (80, 64, -25)
}

test "either route may be passed on, at its own weight and by its own chain" {
  var versions = Set<Bool>()
  for seed in 0..seeds {
    var village = told_twice(seed, none) else continue
    is_named = name_given(edit village, cleo, edda) == wren
    versions.add(is_named)
    routes = village.accounts(edda, deed).map(route)
    if is_named {
      expect verdict(village, edda) == (51, 51, -20) and routes == [[ann, bram, cleo, edda]]
    } else {
      expect verdict(village, edda) == (64, none, 0) and routes == [[ann, cleo, edda]]
    }
  }

  expect versions.size == 2
}

test "each route is told to a hearer once, and together they count as one source" {
  var village = told_twice(each(0..seeds), none) else return
  expect name_given(edit village, cleo, edda) != name_given(edit village, cleo, edda)
  expect meet(edit village, [cleo, edda]).is_empty()
  expect verdict(village, edda) == (64, 51, -20)
}

test "a lesser route isn't passed on with a detail that isn't believed" {
  var village = after_bare_theft(each(0..10), vagueness: 0)
  village.declare_lie(ann, deed, Story { ..bare_theft, place: mill })
  relay(edit village, [ann, bram, cleo])
  village.declare_lie(ann, deed, Story { ..bare_theft, place: PlaceId(2) })
  relay(edit village, [ann, cleo])
  expect belief_of(village, cleo, deed).story.place == PlaceId(2)
  expect meet(edit village, [cleo, edda]).map(telling => telling.story.place) == [PlaceId(2)]
  expect meet(edit village, [cleo, edda]).is_empty()
}

test "of two routes that tie exactly, the later is the lesser" {
  var village = after_bare_theft(each(0..10), vagueness: 0)
  for (hearer, place) in [(bram, mill), (dov, PlaceId(2))] {
    village.set_trust(hearer, ann, 100)
    village.declare_lie(ann, deed, Story { ..bare_theft, place })
    relay(edit village, [ann, hearer])
  }

  _ = village.tick([Meeting { people: [bram, cleo] }, Meeting { people: [dov, cleo] }])
  expect village.accounts(cleo, deed).size == 2
    and belief_of(village, cleo, deed).story.place == mill
  expect meet(edit village, [cleo, edda]).map(telling => telling.story.place) == [mill]
  expect meet(edit village, [cleo, edda]).is_empty()
}

test "the route behind a name fades by itself" {
  var village = village_of(Temperament { ..steady, memory: 10 })
  _ = village.report_deed("stumble", Story { ..bare_theft, impact: 0 }, seen_by([ann]))
  relay(edit village, [ann, bram, cleo])
  village.declare_lie(ann, deed, Story { ..bare_theft, doer: none, impact: 0 })
  relay(edit village, [ann, cleo])
  expect verdict(village, cleo) == (80, 56, 0)

  wait(edit village, 7)
  expect village.accounts(cleo, deed).map(route) == [[ann, cleo]]
  expect belief_of(village, cleo, deed).suspect is none
}

test "a changed name takes the place with it, as a version that names someone else" {
  var village = after_bare_theft(1, vagueness: 0)
  village.declare_lie(ann, deed, Story { ..bare_theft, place: mill })
  relay(edit village, [ann, bram, cleo])
  village.declare_lie(ann, deed, Story { ..bare_theft, doer: dov })
  relay(edit village, [ann, cleo])
  expect belief_of(village, cleo, deed).story == Story { ..bare_theft, doer: dov }
}

test "of two names from one source, the more convincing stands with no rival" {
  var village = after_bare_theft(each(0..5), vagueness: 0)
  relay(edit village, [ann, bram, cleo])
  village.declare_lie(ann, deed, Story { ..bare_theft, doer: dov })
  relay(edit village, [ann, cleo])

  held = belief_of(village, cleo, deed)
  expect held.story.doer == dov and held.suspect?.certainty == 80
  expect village.attitude(cleo, wren).score == 0
}

test "in a village with one witness, nobody who remembers stops blaming the thief" {
  seed = u64(each(0..20))
  var village = Village(seed), rng = random.new(seed), blaming = Set<PersonId>()
  var people = List.filled_by(40, i => PersonId(i + 1))
  for person in people + [wren] {
    village.add_person(person, Temperament { memory: Int.max_value() })
  }

  _ = village.report_deed("theft", bare_theft, seen_by([ann]))
  for _ in 0..48 {
    rng.shuffle(edit people)
    _ = village.tick(people.chunks(3).map(group => Meeting { people: group }))
    now = Set.of(people.filter(person => village.belief(person, deed)?.story.doer == wren))
    expect now.has_all(blaming)
    blaming = now
  }

  expect blaming.size > 20
}
