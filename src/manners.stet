// What may be said in front of whom, and who gets to hear it.

import ./chain { Chain }
import ./denial { HeldDenial }
import ./meeting { Meeting }
import ./mind { Mind }
import ./minds { Minds }
import ./route { Route }
import ./story { DeedId, PersonId, Story }
import ./trail { Trail }

// People are only accused behind their backs, and nobody gives away their own false alibi.
pub fn may_say(
  speaker: PersonId,
  mind: Mind,
  deed: DeedId,
  story: Story,
  meeting: Meeting,
) -> Bool {
  not meeting.people.any(person => person != speaker and story.accuses(person))
    and not mind.is_covering_up(speaker, deed, story)
}

// A story isn't told twice to one hearer.
pub fn is_story_for(route: Route, person: PersonId) -> Bool {
  not route.told.has(person) and may_hear(person, route.chain, route.chain.last().story)
}

// A story never goes back to someone that it came through. Nor does anyone need telling what they
// did themselves.
pub fn may_hear(person: PersonId, chain: Chain, story: Story) -> Bool {
  not chain.passed_through(person) and story.doer != person
}

// A denial never goes back to someone that it came through, or twice to one hearer. Nor does it go
// to someone with no story of the deed.
pub fn is_denial_for(held: HeldDenial, person: PersonId, minds: Minds) -> Bool {
  not held.told.has(person)
    and not held.denial.passed_through(person)
    and minds.get(person) is some(hearer)
    and hearer.remembers(held.denial.deed)
}
