part of belief

// Nothing but the voices on a topic decides it.
pub proof fn same_voices(
  deed: DeedId,
  a: [Testimony],
  b: [Testimony],
  alibis_a: [Vote<PersonId>],
  alibis_b: [Vote<PersonId>],
  doubt: Percent,
  topic: Topic,
) {
  require not a.is_empty(), not b.is_empty(), voices_on(a, topic) == voices_on(b, topic)
  require if topic == :doer { alibis_a == alibis_b }
  require weigh(deed, a, alibis_a, doubt) returns _, weigh(deed, b, alibis_b, doubt) returns _
  claim agree_on(
    weigh(deed, a, alibis_a, doubt),
    weigh(deed, b, alibis_b, doubt),
    topic,
    voices_on(a, topic),
  )

  (of_a, of_b) = (weigh(deed, a, alibis_a, doubt), weigh(deed, b, alibis_b, doubt))
  votes_of_voices(a, of_a.story.doer)
  votes_of_voices(b, of_b.story.doer)
  voices = voices_on(a, topic)
  if every voice in voices { of_a.ignores(voice) == of_b.ignores(voice) } {
    same_votes(voices, of_a.story.doer, of_b.story.doer)
  }
}

proof fn votes_of_voices(sources: [Testimony], doer: PersonId?) {
  claim sources.filter_map(source => doer_vote(source.doer))
    == voices_on(sources, :doer).filter_map(voice => doer_vote(voice))
  claim sources.filter_map(source => target_vote(source.target, doer))
    == voices_on(sources, :target).filter_map(voice => target_vote(voice, doer))
  claim sources.filter_map(source => place_vote(source.place, doer))
    == voices_on(sources, :place).filter_map(voice => place_vote(voice, doer))

  if sources.size > 0 { votes_of_voices(sources[..sources.size - 1], doer) }
}

proof fn same_votes(voices: [Voice], a: PersonId?, b: PersonId?) {
  require every voice in voices { is_credible(voice.story, a) == is_credible(voice.story, b) }
  claim voices.filter_map(voice => target_vote(voice, a))
    == voices.filter_map(voice => target_vote(voice, b))
  claim voices.filter_map(voice => place_vote(voice, a))
    == voices.filter_map(voice => place_vote(voice, b))

  if voices.size > 0 { same_votes(voices[..voices.size - 1], a, b) }
}

proof fn doer_is_voiced(voices: [Voice], value: PersonId, percent: Int) {
  spec votes = voices.filter_map(voice => doer_vote(voice))
  claim votes.count(vote => vote.value == value) <= voices.count(voice => voice.story.doer == value)
  claim if is_voted(votes, value, percent) {
    is_voiced(voices, story => story.doer == value, percent)
  }

  if voices.size > 0 { doer_is_voiced(voices[..voices.size - 1], value, percent) }
}

proof fn target_is_voiced(voices: [Voice], doer: PersonId?, value: PersonId, percent: Int) {
  spec votes = voices.filter_map(voice => target_vote(voice, doer))
  claim votes.count(vote => vote.value == value)
    <= voices.count(voice => voice.story.target == value)
  claim if is_voted(votes, value, percent) {
    is_voiced(voices, story => story.target == value, percent)
  }

  if voices.size > 0 {
    target_is_voiced(voices[..voices.size - 1], doer, value, percent)
  }
}

proof fn place_is_voiced(voices: [Voice], doer: PersonId?, value: PlaceId, percent: Int) {
  spec votes = voices.filter_map(voice => place_vote(voice, doer))
  claim votes.count(vote => vote.value == value)
    <= voices.count(voice => voice.story.place == value)
  claim if is_voted(votes, value, percent) {
    is_voiced(voices, story => story.place == value, percent)
  }

  if voices.size > 0 {
    place_is_voiced(voices[..voices.size - 1], doer, value, percent)
  }
}

// More for one person's alibi never makes anyone surer that they did it.
pub proof fn stronger_alibi(
  deed: DeedId,
  a: [Testimony],
  b: [Testimony],
  fewer: [Vote<PersonId>],
  more: [Vote<PersonId>],
  doubt: Percent,
  subject: PersonId,
) {
  require not a.is_empty(), not b.is_empty(), voices_on(a, :doer) == voices_on(b, :doer)
  require weigh(deed, a, fewer, doubt) returns _, weigh(deed, b, more, doubt) returns _
  require only_clears(fewer, more, subject)
  claim weigh(deed, b, more, doubt).suspicion_of(subject)
    <= weigh(deed, a, fewer, doubt).suspicion_of(subject)

  votes_of_voices(a, none)
  votes_of_voices(b, none)
  votes = a.filter_map(source => doer_vote(source.doer))
  if lead(votes, fewer) is some(before) and lead(votes, more) is some(after) {
    prove every first: Exact, second: Exact {
      if leads_by(before, first, votes, fewer)
          and leads_by(after, second, votes, more)
          and after.value == subject {
        after.certainty <= if before.value == subject { before.certainty } else { 0 }
      }
    } by {
      smaller_lead(votes, fewer, more, before, first, after, second)
    }
  }
}

// Whether the later alibis come to no less for the subject, and to the same for everyone else.
pub spec fn only_clears(
  earlier: [Vote<PersonId>],
  later: [Vote<PersonId>],
  subject: PersonId,
) -> Bool {
  summed(earlier, subject).is_at_most(summed(later, subject)) and every other: PersonId {
    other == subject or summed(earlier, other) == summed(later, other)
  }
}

proof fn smaller_lead(
  votes: [Vote<PersonId>],
  fewer: [Vote<PersonId>],
  more: [Vote<PersonId>],
  before: Lead<PersonId>,
  first: Exact,
  after: Lead<PersonId>,
  second: Exact,
) {
  require leads_by(before, first, votes, fewer), leads_by(after, second, votes, more)
  require only_clears(fewer, more, after.value)
  claim after.certainty <= if before.value == after.value { before.certainty } else { 0 }

  subject = after.value
  (accused, was, now) =
    (summed(votes, subject), net(votes, fewer, subject), net(votes, more, subject))
  less_in_order(accused, summed(more, subject), accused, summed(fewer, subject))

  // A subject who led has less left against the same rivals. One who didn't can at best tie.
  if before.value == subject {
    less_in_order(now, second, was, first)
    percent_in_order(now.less(second), was.less(first))
  }
}
