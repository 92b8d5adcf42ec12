// Turns what a villager believes into how they feel about somebody.

import ./belief { Belief }
import ./story { DeedId, PersonId }

pub type Stance = hostile | wary | neutral | friendly | devoted

pub data Attitude {
  villager: PersonId,
  toward: PersonId,
  // Each deed adds its impact as the villager believes it, times their certainty of who did it. It
  // counts double if they were its target.
  score: Int,
  stance: Stance,
  // The deeds that the score comes from.
  reasons: List<DeedId>,
}

// What one belief adds to a score, in hundredths.
spec fn weighs_on(villager: PersonId, toward: PersonId, held: Belief) -> Int {
  blame = if held.story.doer == toward and held.suspect is some(suspect) {
    suspect.certainty
  } else {
    0
  }

  held.story.impact * blame * if held.story.target == villager { 2 } else { 1 }
}

pub fn judge(villager: PersonId, toward: PersonId, beliefs: [Belief]) -> Attitude {
  claim result.villager == villager and result.toward == toward
  claim every deed in result.reasons {
    beliefs.any(each => each.deed == deed and each.story.doer == toward)
  }

  claim result.reasons == beliefs.filter(each => each.story.doer == toward).map(each => each.deed)
  claim result.score == beliefs.sum(each => weighs_on(villager, toward, each)) / 100
  claim if result.reasons.is_empty() { result.score == 0 and result.stance == :neutral }

  var hundredths = 0, reasons = List<DeedId>()
  for at, held in beliefs {
    invariant hundredths == beliefs[..at].sum(each => weighs_on(villager, toward, each))

    if held.story.doer != toward { continue }
    suspect = held.suspect else panic("a doer is a suspect who's believed")
    stake = if held.story.target == villager { 2 } else { 1 }
    hundredths += held.story.impact * suspect.certainty * stake
    reasons.push(held.deed)
  }

  score = hundredths / 100
  Attitude { villager, toward, score, stance: stance_at(score), reasons }
}

fn stance_at(score: Int) -> Stance {
  if score <= -50 { return :hostile }
  if score <= -10 { return :wary }
  if score < 10 { return :neutral }
  if score < 50 { :friendly } else { :devoted }
}

test stance_at {
  -50 => :hostile
  -49 => :wary
  -10 => :wary
  -9  => :neutral
  9   => :neutral
  10  => :friendly
  49  => :friendly
  50  => :devoted
}
