// What routes and denials can do to a belief. Each law holds for any number of them.

part of mind

// A source's best route on a topic is one that's remembered, and none that speaks of it is worth
// more.
pub proof fn best_route_is_best(mind: Mind, deed: DeedId, source: PersonId, topic: Topic) {
  spec best = mind.best_route(deed, source, topic)
  claim if best is some(voice) {
    voice.story.gives(topic) and mind.has_route(deed, source, route => mind.voice(route) == voice)
  }

  claim not mind.has_route(
    deed,
    source,
    route => route.chain.last().story.gives(topic)
      and if best is some(voice) { mind.weight_of(route) > voice.weight },
  )

  if mind.routes(deed, source) is some(routes) { foremost_is_best(mind, routes.as_heard(), topic) }
}

// **One voice.** Two people with the same doubt agree on a topic if they have the same best route
// on it from each source, and for the doer, the same alibis. So a source's other routes add
// nothing, however many there are.
pub proof fn only_best_routes_count(a: Mind, b: Mind, deed: DeedId, topic: Topic) {
  require a.temperament.doubt == b.temperament.doubt
  require a.best_routes(deed, topic) == b.best_routes(deed, topic)
  require if topic == :doer { a.counted_alibis(deed) == b.counted_alibis(deed) }
  claim if a.belief(deed) returns some(first) and b.belief(deed) returns some(second) {
    agree_on(first, second, topic, a.best_routes(deed, topic))
  }

  if a.belief(deed) returns some(_) and b.belief(deed) returns some(_) {
    belief.same_voices(
      deed,
      a.testimonies(deed),
      b.testimonies(deed),
      a.alibis(deed),
      b.alibis(deed),
      a.temperament.doubt,
      topic,
    )
  }
}

// **One voice** and **Nothing taken back.** A telling changes nothing that's believed on a topic if
// it leaves that out, or is no more convincing than a route from its source that gave it.
pub fn hearing_again(take mind: Mind, route: Route, topic: Topic) -> ProofOnly<Bool> {
  claim result

  (deed, source) = (route.chain.deed, route.chain.source())
  spec before = mind
  spec adds_nothing = not route.chain.last().story.gives(topic)
    or (before.best_route(deed, source, topic) is some(held)
      and not before.voice(route).beats(held))

  earlier = mind.belief(deed)
  _ = mind.learn(route)
  later = mind.belief(deed)
  prove if adds_nothing {
    mind.best_routes(deed, topic) == before.best_routes(deed, topic)
  } by {
    prove every other in before.sources(deed) {
      mind.best_route(deed, other, topic) == before.best_route(deed, other, topic)
    } by {
      if other != source and before.routes(deed, other) is some(routes) {
        same_foremost(before, mind, routes.as_heard(), topic)
      }
    }

    same_best_routes(before, mind, deed, before.sources(deed), topic)
  }

  prove if adds_nothing and earlier is some(first) {
    later is some(second) and agree_on(first, second, topic, before.best_routes(deed, topic))
  } by {
    only_best_routes_count(before, mind, deed, topic)
  }

  proof_only(
    if adds_nothing and earlier is some(first) {
      later is some(second) and agree_on(first, second, topic, before.best_routes(deed, topic))
    }
  )
}

// **No backfire.** Hearing an alibi never makes anyone surer that its subject did it, or changes
// how sure they are that it happened. Hearing a confession never makes them surer that it happened.
// Neither gives them a belief in the deed.
pub fn hearing_a_denial(take mind: Mind, heard: HeldDenial) -> ProofOnly<Bool> {
  require not heard.denial.is_own()
  claim result

  (deed, about) = (heard.denial.deed, heard.denial.about)
  spec before = mind
  earlier = mind.belief(deed)
  mind.learn_denial(heard)
  later = mind.belief(deed)
  first = earlier else return proof_only(later is none)
  second = later else return proof_only(false)

  match heard.denial.kind {
    :alibi => {
      proof same_weights(before, mind, deed, :deed)
      proof same_weights(before, mind, deed, :doer)
      proof alibis_grow(before, mind, before.denials_of(deed), mind.denials_of(deed), about)
      proof no_more_suspected(before, mind, deed, about)
      proof_only(
        second.certainty == first.certainty
          and second.suspicion_of(about) <= first.suspicion_of(about)
      )
    }
    :confession => {
      proof lies_weigh_less(before, mind)
      proof less_confirmed(before, mind, deed, before.sources(deed))
      proof percent_in_order(
        confirmed(mind.best_routes(deed, :deed)),
        confirmed(before.best_routes(deed, :deed)),
      )
      proof_only(second.certainty <= first.certainty)
    }
  }
}
