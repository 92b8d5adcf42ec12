// Draws the routes by which a story might reach someone, in any order, from one source or several.

import ./chain { Link }
import ./denial { DenialKind, DenialLink }
import ./story { Impact, PlaceId }

const deed = DeedId(0)
const holder = PersonId(20)

// With so few values, routes often agree, differ and tie.
type Few = Int where 0 <= it <= 2
type Fifths = Int where 0 <= it <= 5

// A detail of 0 is left out.
data Heard { teller: Few, fifths: Fifths, doer: Few, target: Few, place: Few, impact: Impact }

fn Heard.story(self) -> Story {
  Story {
    doer: if @doer > 0 { PersonId(@doer) } else { none },
    target: if @target > 0 { PersonId(@target) } else { none },
    place: if @place > 0 { PlaceId(@place) } else { none },
    impact: @impact,
  }
}

fn Heard.route(self, source: Few = 0) -> Route {
  people = [PersonId(10 + source), PersonId(@teller), holder]
  links = people.map(person => Link { person, tick: 0, story: @story() })
  Route {
    chain: Chain { deed, origin: :witness, links },
    strength: weight.of_percent(20 * @fifths),
  }
}

fn Mind.trust_tellers(edit self, trust: [Percent; 3]) {
  for teller, percent in trust { @set_trust(PersonId(teller), percent) }
}

fn having_heard(routes: [Heard], trust: [Percent; 3]) -> Mind {
  var mind = Mind(Temperament { memory: 4 })
  mind.trust_tellers(trust)
  for heard in routes { _ = mind.learn(heard.route()) }
  mind
}

fn Mind.percent_for(self, heard: Heard) -> Percent { weight.to_percent(@weight_of(heard.route())) }

// The route's story, unless it's too weak to believe or names someone other than the accepted doer.
fn Mind.relied_on(self, best: read Heard?, held: Belief) -> Story? {
  heard = try best
  is_rejected = heard.doer > 0 and held.story.doer is some(doer) and doer != PersonId(heard.doer)
  if is_rejected or @percent_for(heard) <= @temperament.doubt { none } else { heard.story() }
}

test "the deed and each detail count as the best route that gave them" (
  routes: List<Heard>,
  trust: [Percent; 3],
) {
  mind = having_heard(routes, trust)
  ranked = routes.sorted_by(heard => (-mind.weight_of(heard.route()), -heard.fifths))
  best = ranked.first() else return
  held = mind.belief(deed) else panic("it was heard")
  expect held.certainty == mind.percent_for(best)
  expect held.story.impact == if mind.weight_of(best.route()) > 0 { best.impact } else { 0 }

  named = ranked.first_where(heard => heard.doer > 0)
  expect held.suspect?.person == named?.story().doer
  expect held.suspect?.certainty == named.map(heard => mind.percent_for(heard))

  expect held.story.target
    == mind.relied_on(ranked.first_where(heard => heard.target > 0), held)?.target
  expect held.story.place
    == mind.relied_on(ranked.first_where(heard => heard.place > 0), held)?.place
}

test "a telling that names nobody never changes who's suspected, then or later" (
  routes: List<Heard>,
  again: Heard,
  trust: [Percent; 3],
  later_trust: [Percent; 3],
) {
  var spared = having_heard(routes, trust)
  var told = having_heard(routes + [Heard { ..again, doer: 0 }], trust)
  for _ in 0..10 {
    expect told.belief(deed)?.suspect == spared.belief(deed)?.suspect
    told.trust_tellers(later_trust)
    spared.trust_tellers(later_trust)
    told.fade()
    spared.fade()
  }
}

test "a telling with no target or place changes neither, unless it changes who's blamed" (
  routes: List<Heard>,
  again: Heard,
  trust: [Percent; 3],
) {
  before = having_heard(routes, trust).belief(deed)?.story else return
  after = having_heard(routes + [Heard { ..again, target: 0, place: 0 }], trust).belief(deed)?.story
  if after?.doer != before.doer { return }
  expect after?.target == before.target and after?.place == before.place
}

fn having_heard_from(routes: [(Few, Heard)], trust: [Percent; 3]) -> Mind {
  var mind = having_heard([], trust)
  for (source, heard) in routes { _ = mind.learn(heard.route(source)) }
  mind
}

test "among several sources, a telling that names nobody never changes who's suspected" (
  routes: List<(Few, Heard)>,
  source: Few,
  again: Heard,
  trust: [Percent; 3],
) {
  before = having_heard_from(routes, trust).belief(deed)
  after = having_heard_from(routes + [(source, Heard { ..again, doer: 0 })], trust).belief(deed)
  expect after?.suspect == before?.suspect and after?.story.doer == before?.story.doer
}

test "among several sources, a target or a place that's left out only changes with the blame" (
  routes: List<(Few, Heard)>,
  source: Few,
  again: Heard,
  trust: [Percent; 3],
) {
  before = having_heard_from(routes, trust).belief(deed)?.story else return
  after = having_heard_from(routes + [(source, again)], trust).belief(deed)?.story
  is_same_blame = after?.doer == before.doer
  named = routes.map(((_, heard)) => heard).filter(heard => heard.doer > 0)
  if again.target == 0 and (is_same_blame or named.all(heard => heard.target == 0)) {
    expect after?.target == before.target
  }

  if again.place == 0 and (is_same_blame or named.all(heard => heard.place == 0)) {
    expect after?.place == before.place
  }
}

fn said(doer: Few, place: Few, fifths: Fifths) -> Heard {
  Heard { teller: 0, fifths, doer, target: 0, place, impact: -40 }
}

// Whom someone blames and where they think that it happened, with 0 for neither.
fn blame_and_place(routes: [(Few, Heard)]) -> (Int, Int) {
  story = having_heard_from(routes, [100; 3]).belief(deed)?.story else panic("it was heard")
  (story.doer.map(doer => Int(doer)) else 0, story.place.map(place => Int(place)) else 0)
}

test "a place that came only with another name goes when the blame moves" {
  routes: List<(Few, Heard)> = [(0, said(1, 1, 2)), (1, said(2, 0, 1))]
  expect blame_and_place(routes) == (0, 1)
  expect blame_and_place(routes + [(1, said(2, 0, 4))]) == (2, 0)
}

test "a place that a second source gave with no name outlasts the blame" {
  routes: List<(Few, Heard)> = [(0, said(1, 1, 2)), (1, said(0, 1, 2))]
  expect blame_and_place(routes) == (1, 1)
  expect blame_and_place(routes + [(0, said(2, 0, 3))]) == (2, 1)
}

// The next two show how far the exception to rule 8 in NOTES.md goes.
test "a place goes with its best route's name, though a weaker route gave it with none" {
  routes: List<(Few, Heard)> = [(0, said(0, 1, 2)), (0, said(1, 1, 3))]
  expect blame_and_place(routes) == (1, 1)
  expect blame_and_place(routes + [(0, said(2, 0, 4))]) == (2, 0)
}

test "a place that came with no name is lost to a rival that's no longer ignored" {
  routes: List<(Few, Heard)> = [(0, said(0, 1, 2)), (1, said(2, 2, 2)), (2, said(1, 0, 3))]
  expect blame_and_place(routes) == (1, 1)

  (fifths, blamed) = each((4, 2), (3, 0))
  expect blame_and_place(routes + [(1, said(2, 0, fifths))]) == (blamed, 0)
}

// Each route comes with its source, and whether it began as a lie.
fn having_heard_lies(routes: [(Few, Heard, Bool)], trust: [Percent; 3]) -> Mind {
  var mind = having_heard([], trust)
  for (source, heard, is_lie) in routes {
    var route = heard.route(source)
    if is_lie { route.chain.origin = :liar }
    _ = mind.learn(route)
  }

  mind
}

fn Mind.witnessed(self, source: Few) -> List<Route> {
  routes = @routes(deed, PersonId(10 + source)) else return []
  List
    .filled_by(routes.size(), index => routes.at(index))
    .filter(route => route.chain.origin == :witness)
}

test "whenever lies are heard, just the same is kept of what was witnessed" (
  routes: List<(Few, Heard, Bool)>,
  trust: [Percent; 3],
) {
  misled = having_heard_lies(routes, trust)
  spared = having_heard_lies(routes.filter(((_, _, is_lie)) => not is_lie), trust)
  for source in 0..=2 { expect misled.witnessed(source) == spared.witnessed(source) }
}

// An alibi is for a doer that `Heard` can name, and a confession is by one of its sources.
data Denied { kind: DenialKind, about: Few, source: Few, teller: Few, strength: Weight }

fn Denied.held(self) -> HeldDenial {
  source = PersonId(10 + @source)
  chain = [source, PersonId(@teller), holder].map(person => DenialLink { person, tick: 0 })
  about = if @kind == :alibi { PersonId(@about) } else { source }
  HeldDenial {
    denial: Denial { deed, kind: @kind, about, origin: :witness, chain },
    strength: @strength,
  }
}

fn suspicion(held: Belief, person: PersonId) -> Int {
  if held.suspect is some(suspect) and suspect.person == person { suspect.certainty } else { 0 }
}

test "a denial never backfires, and a second route that's no better changes nothing" (
  routes: List<(Few, Heard, Bool)>,
  denials: List<Denied>,
  trust: [Percent; 3],
) {
  var mind = having_heard_lies(routes, trust)
  for denied in denials {
    (earlier, about) = (mind.belief(deed), denied.held().denial.about)
    mind.learn_denial(denied.held())
    later = mind.belief(deed)
    mind.learn_denial(Denied { ..denied, strength: denied.strength / 2 }.held())
    expect mind.belief(deed) == later and (later is none) == routes.is_empty()

    before = earlier else continue
    after = later else panic("a denial takes no story away")
    match denied.kind {
      :alibi => {
        expect after.certainty == before.certainty
        expect suspicion(after, about) <= suspicion(before, about)
      }
      :confession => expect after.certainty <= before.certainty
    }
  }
}
