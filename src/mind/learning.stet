// How someone takes in a story, and which routes they keep.

part of mind

// What a telling was to the one who heard it.
pub type Novelty =
  // They knew nothing of this deed.
  | news
  // They knew of the deed, but not from this source.
  | new_source
  // They already had this source's story, so it confirms nothing.
  | same_source

// Whether this person remembers a route from this one's source that's at least as convincing, and
// that has every name and place that this one has. A lie is never as good as what was witnessed.
pub spec fn Mind.has_as_good_as(self, route: Route) -> Bool {
  said = route.chain.last().story
  @has_route(route.chain.deed, route.chain.source(), kept => {
    @weight_of(kept) >= @weight_of(route)
      and (if route.chain.origin == :witness { kept.chain.origin == :witness })
      and (said.doer is none or said.doer == kept.chain.last().story.doer)
      and (said.target is none or said.target == kept.chain.last().story.target)
      and (said.place is none or said.place == kept.chain.last().story.place)
  })
}

// A route is only dropped for another from its source that's as convincing and covers it.
pub fn Mind.learn(edit self, take route: Route) -> Novelty {
  spec heard = old route
  spec before = old self
  spec earlier = before.routes(heard.chain.deed, heard.chain.source())

  // **Nothing taken back.** No detail is lost or weakened, whichever route came first.
  claim @has_as_good_as(heard)
  claim if earlier is some(routes) { routes.all(held => @has_as_good_as(held)) }
  claim every other: Route {
    if before.has_as_good_as(other) { @has_as_good_as(other) }
  }

  // **Lies erase nothing.** Every account that began with a witness outlasts the hearing of a lie.
  claim if heard.chain.origin == :liar {
    every other: Route {
      if other.chain.origin == :witness and before.recalls(other) { @recalls(other) }
    }
  }

  // On each topic, the source counts as the better of this route and the one that it counted as.
  claim every topic: Topic {
    @best_route(heard.chain.deed, heard.chain.source(), topic) == prevailing(
      before.best_route(heard.chain.deed, heard.chain.source(), topic),
      before.voice(heard),
      topic,
    )
  }

  claim @sources(heard.chain.deed)
    == before.sources(heard.chain.deed) + if earlier is none { [heard.chain.source()] } else { [] }
  claim identical(@trust, before.trust) and @temperament == before.temperament
  claim identical(@denials, before.denials) and identical(@lied_about, before.lied_about)

  // **One voice.** A second route strengthens no other, and touches no other source.
  claim (result == :same_source) == (earlier is not none)
  claim if earlier is none {
    identical(@routes(heard.chain.deed, heard.chain.source()), Routes { first: heard })
  }

  claim @routes(heard.chain.deed, heard.chain.source()) is some(now)
    and now.all(
      kept => identical(kept, heard)
        or before.has_route(heard.chain.deed, heard.chain.source(), held => identical(kept, held))
    )

  claim every other_deed: DeedId, other_source: PersonId {
    (other_deed == heard.chain.deed and other_source == heard.chain.source())
      or identical(@routes(other_deed, other_source), before.routes(other_deed, other_source))
  }

  claim every chain: Chain {
    if @holds(chain) { (old self).holds(chain) or chain == heard.chain }
  }

  claim every other: Route {
    if @recalls(other) {
      before.recalls(other) or (other.chain == heard.chain and other.strength <= heard.strength)
    }
  }

  (deed, source) = (route.chain.deed, route.chain.source())
  known = @routes(deed, source) else {
    novelty: Novelty = if @memories.has(deed) { :new_source } else { :news }
    @memories.get_or_insert(deed, Map()).put(source, Routes { first: route })
    return novelty
  }

  spec all = known.as_heard()
  voice = @voice(route)
  if known.any(held => held.covers(route) and not voice.beats(@voice(held))) {
    prove every topic: Topic {
      prevailing(@foremost(all, topic), voice, topic) == @foremost(all, topic)
    } by {
      spare_route(self, all, route, topic)
    }

    return :same_source
  }

  routes = @joined(known, route)
  spec joined = routes.as_heard()
  @memories.get_or_insert(deed, Map()).put(source, routes)
  prove every topic: Topic { @foremost(joined, topic) == before.foremost(joined, topic) } by {
    same_foremost(before, self, joined, topic)
  }

  :same_source
}

// Adds a route, and drops those that it makes redundant.
fn Mind.joined(self, known: Routes, take route: Route) -> Routes {
  spec heard = old route
  spec all = known.as_heard()
  claim result.any(kept => identical(kept, heard))
  claim result.all(kept => identical(kept, heard) or known.any(held => identical(kept, held)))
  claim known.all(
    held => result.any(kept => identical(kept, held))
      or (heard.covers(held) and @weight_of(heard) >= @weight_of(held))
  )
  claim every topic: Topic {
    @foremost(result.as_heard(), topic) == prevailing(@foremost(all, topic), @voice(heard), topic)
  }

  voice = @voice(route)
  spec rest = all.filter(held => not (route.covers(held) and voice.beats(@voice(held))))
  prove every topic: Topic {
    prevailing(@foremost(rest, topic), voice, topic)
      == prevailing(@foremost(all, topic), voice, topic)
  } by {
    dropped_routes(self, all, route, topic)
  }

  known.replacing(held => route.covers(held) and voice.beats(@voice(held)), route)
}
