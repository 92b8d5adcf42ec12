part of mind

// While no route's weight changes, neither does any source's best.
proof fn same_weights(a: Mind, b: Mind, deed: DeedId, topic: Topic) {
  require identical(a.memories, b.memories), weigh_alike(a, b)
  claim a.best_routes(deed, topic) == b.best_routes(deed, topic)

  prove every source in a.sources(deed) {
    a.best_route(deed, source, topic) == b.best_route(deed, source, topic)
  } by {
    if a.routes(deed, source) is some(routes) { same_foremost(a, b, routes.as_heard(), topic) }
  }
}

// The subject's alibis may have been joined by more, or replaced by better routes.
proof fn alibis_grow(a: Mind, b: Mind, were: [HeldDenial], are: [HeldDenial], subject: PersonId) {
  require were.size <= are.size
  require every at in 0..are.size {
    is_no_weaker(
      if at < were.size { a.as_alibi(were[at]) } else { none },
      b.as_alibi(are[at]),
      subject,
    )
  }

  decreases are.size
  claim only_clears(
    were.filter_map(held => a.as_alibi(held)),
    are.filter_map(held => b.as_alibi(held)),
    subject,
  )

  if are.size > 0 {
    last = are.size - 1
    (had, has) = (were[..min(were.size, last)], are[..last])
    alibis_grow(a, b, had, has, subject)
    if were.size == are.size
        and a.as_alibi(were[last]) is some(low)
        and b.as_alibi(are[last]) is some(high) {
      plus_in_order(
        summed(had.filter_map(held => a.as_alibi(held)), subject),
        low.weight,
        summed(has.filter_map(held => b.as_alibi(held)), subject),
        high.weight,
      )
    }
  }
}

spec fn is_no_weaker(was: Vote<PersonId>?, now: Vote<PersonId>?, subject: PersonId) -> Bool {
  was == now
    or (now is some(high)
      and high.value == subject
      and if was is some(low) { low.value == subject and low.weight <= high.weight })
}

proof fn no_more_suspected(a: Mind, b: Mind, deed: DeedId, subject: PersonId) {
  require a.temperament == b.temperament, a.best_routes(deed, :doer) == b.best_routes(deed, :doer)
  require only_clears(a.counted_alibis(deed), b.counted_alibis(deed), subject)
  claim if a.belief(deed) returns some(first) and b.belief(deed) returns some(second) {
    second.suspicion_of(subject) <= first.suspicion_of(subject)
  }

  if a.belief(deed) returns some(_) and b.belief(deed) returns some(_) {
    belief.stronger_alibi(
      deed,
      a.testimonies(deed),
      b.testimonies(deed),
      a.alibis(deed),
      b.alibis(deed),
      a.temperament.doubt,
      subject,
    )
  }
}

proof fn lies_weigh_less(a: Mind, b: Mind) {
  require identical(a.trust, b.trust), a.temperament == b.temperament
  require identical(a.lied_about, b.lied_about)
  require every deed: DeedId, liar: PersonId { a.confessed(deed, liar) <= b.confessed(deed, liar) }
  claim every route: Route { b.weight_of(route) <= a.weight_of(route) }
}

proof fn less_confirmed(a: Mind, b: Mind, deed: DeedId, sources: [PersonId]) {
  require identical(a.memories, b.memories)
  require every route: Route { b.weight_of(route) <= a.weight_of(route) }
  claim confirmed(sources.filter_map(source => b.best_route(deed, source, :deed)))
    .is_at_most(confirmed(sources.filter_map(source => a.best_route(deed, source, :deed))))

  if sources.last() is some(last) {
    rest = sources[..sources.size - 1]
    less_confirmed(a, b, deed, rest)
    best_route_is_best(a, deed, last, :deed)
    best_route_is_best(b, deed, last, :deed)
    if a.best_route(deed, last, :deed) is some(high)
        and b.best_route(deed, last, :deed) is some(low) {
      plus_in_order(
        confirmed(rest.filter_map(source => b.best_route(deed, source, :deed))),
        low.weight,
        confirmed(rest.filter_map(source => a.best_route(deed, source, :deed))),
        high.weight,
      )
    }
  }
}
