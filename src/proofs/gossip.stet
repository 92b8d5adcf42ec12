part of gossip

// Whatever denials do to a route's weight, someone who still remembers it has one as good.
proof fn fading_stands(before: Minds, faded: Minds, after: Minds) {
  require all_faded(before, faded), same_stories(faded, after)
  claim only_fades(before, after)

  prove every person: PersonId, route: Route {
    if before.get(person) is some(earlier)
        and earlier.recalls(route)
        and earlier.a_tick_later(route) is some(left) {
      after.get(person) is some(later) and later.has_as_good_as(left)
    }
  } by {
    if before.get(person) is some(earlier)
        and earlier.recalls(route)
        and earlier.a_tick_later(route) is some(left) {
      recalled_is_as_good(after[person], left)
    }
  }
}

proof fn learns_no_story(before: Minds, after: Minds) {
  require same_stories(before, after)
  claim nothing_learned(before, after)
}

proof fn learns_no_denial(before: Minds, after: Minds) {
  require same_denials(before, after)
  claim no_denial_learned(before, after)
}
