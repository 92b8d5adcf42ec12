// How someone weighs, keeps and forgets denials.

part of mind

// A denial is weighed by trust just as a story is.
pub fn Mind.weight_of_denial(self, held: HeldDenial) -> Weight {
  claim result <= held.strength
  claim held.denial.is_own() or result <= weight.of_percent(@trust_in(held.denial.source()))

  teller = held.denial.teller() else return held.strength
  @hearsay(held.strength, teller, held.denial.source())
}

fn Mind.conviction_of_denial(self, held: HeldDenial) -> Conviction {
  Conviction { weight: @weight_of_denial(held), strength: held.strength }
}

// How far this person believes a liar's confession about a deed, which is 0 if they don't hold it.
fn Mind.confessed(self, deed: DeedId, liar: PersonId) -> Weight {
  held =
    @denials.get(deed, DenialKey { kind: :confession, about: liar, source: liar }) else return 0
  @weight_of_denial(held)
}

spec fn Mind.denials_of(self, deed: DeedId) -> [HeldDenial] {
  if @denials.by_deed.get(deed) is some(filed) { filed.values() } else { [] }
}

// The alibis that count for this person, who isn't fooled by a false one of their own.
pub spec fn Mind.counted_alibis(self, deed: DeedId) -> [Vote<PersonId>] {
  @denials_of(deed).filter_map(held => @as_alibi(held))
}

fn Mind.alibis(self, deed: DeedId) -> List<Vote<PersonId>> {
  claim result == @counted_alibis(deed)

  filed = @denials.by_deed.get(deed) else return []
  var alibis = List<Vote<PersonId>>()
  for _, held in filed {
    if @as_alibi(held) is some(alibi) { alibis.push(alibi) }
  }

  alibis
}

fn Mind.as_alibi(self, held: HeldDenial) -> Vote<PersonId>? {
  denial = held.denial
  if denial.kind != :alibi or (denial.is_own() and denial.origin == :liar) { return none }
  Vote { value: denial.about, weight: @weight_of_denial(held) }
}

// Whether this person, the speaker, has given a false alibi to the story's doer.
pub fn Mind.is_covering_up(self, speaker: PersonId, deed: DeedId, story: Story) -> Bool {
  story.doer is some(about)
    and @denials.get(deed, DenialKey { kind: :alibi, about, source: speaker }) is some(held)
    and held.denial.origin == :liar
}

// Starts a denial of this person's own, or starts it afresh.
pub fn Mind.give(edit self, take denial: Denial) {
  @denials.put(HeldDenial { denial, strength: weight.full })
}

// Keeps the more convincing of two routes, as for a story. In a tie, the earlier stands.
pub fn Mind.learn_denial(edit self, heard: HeldDenial) {
  spec earlier = (old @denials).get(heard.denial.deed, heard.denial.key())

  // **One denial.** Two routes are worth just what the better is, and touch no other denial.
  claim @denials.get(heard.denial.deed, heard.denial.key()) is some(kept)
    and @weight_of_denial(kept) == max(
      @weight_of_denial(heard),
      if earlier is some(was) { @weight_of_denial(was) } else { 0 },
    )
  claim every deed: DeedId, key: DenialKey {
    (deed == heard.denial.deed and key == heard.denial.key())
      or identical(@denials.get(deed, key), (old @denials).get(deed, key))
  }

  is_spare = @denials.get(heard.denial.deed, heard.denial.key()) is some(held)
    and @conviction_of_denial(held) >= @conviction_of_denial(heard)
  if not is_spare { @denials.put(heard) }
}

pub fn Mind.note_denial_told(edit self, heard: Denial) { @denials.note_told(heard) }

// Lets one tick pass, once the stories have faded.
pub fn Mind.fade_denials(edit self) {
  claim @denials.is_within(old @denials)

  for deed in @denials.by_deed.keys() { @forget_idle_denials(deed) }
  @denials.fade(fading(@temperament.memory, gravest))
}

// Someone with no story of a deed has nothing to set its denials against.
pub fn Mind.forget_idle_denials(edit self, deed: DeedId) {
  claim @denials.is_within(old @denials)
  claim every route: Route {
    if (old self).has_as_good_as(route) { @has_as_good_as(route) }
  }

  if not @remembers(deed) { @denials.forget(deed) }
}
