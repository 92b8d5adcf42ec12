// Spreads eyewitness accounts among villagers who forget, embellish and doubt. The game reports
// deeds, witnesses and meetings, and asks what each villager believes.

import ./src/chronicle { Chronicle, Deed }
import ./src/story { DeedId, PersonId, Story }

// A panic would cost the game its village.
must only panic explicitly

// Why a call was refused. A call that's refused changes nothing.
pub type Problem =
  | unknown_person(PersonId)
  | unknown_deed(DeedId)
  | already_added(PersonId)
  | listed_twice(PersonId)

Problem is Shown {
  fn text(self) -> Text {
    match self {
      :unknown_person(person) => "person {Int(person)} hasn't been added to the village"
      :unknown_deed(deed) => "there's no deed {Int(deed)}"
      :already_added(person) => "person {Int(person)} is already in the village"
      :listed_twice(person) => "person {Int(person)} is listed twice"
    }
  }
}

// The people, what each of them has heard, and the record of what really happened.
pub type Village { people: Set<PersonId> = Set(), chronicle: Chronicle = Chronicle(), now: Int = 0 }

// Makes an empty village.
export fn Village.new() -> Village { Village {} }

// Adds someone who knows nothing yet. The player has to be added too.
export fn Village.add_person(edit self, person: PersonId) fails Problem {
  if @people.has(person) { fail :already_added(person) }
  @people.add(person)
}

// Records something that really happened.
export fn Village.report_deed(edit self, action: Str, truth: Story, witnesses: [PersonId]) -> DeedId
    fails Problem {
  @check_names(truth)
  @check_group(witnesses)
  @chronicle.add(Deed { action, tick: @now, truth, witnesses })
}

// Returns the record of a deed, whatever has been said about it since.
export fn Village.what_happened(self, deed: DeedId) -> Deed fails Problem {
  @chronicle.deed(deed) else fail :unknown_deed(deed)
}

fn Village.check_person(self, person: PersonId) fails Problem {
  if not @people.has(person) { fail :unknown_person(person) }
}

fn Village.check_names(self, story: Story) fails Problem {
  if story.doer is some(doer) { @check_person(doer) }
  if story.target is some(target) { @check_person(target) }
}

fn Village.check_group(self, people: [PersonId]) fails Problem {
  var seen = Set<PersonId>()
  for person in people {
    @check_person(person)
    if seen.has(person) { fail :listed_twice(person) }
    seen.add(person)
  }
}
