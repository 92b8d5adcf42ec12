// How someone treats news, and how fast they forget it.

import ./story { Impact }
import ./weight { Percent, Weight }

pub type Ticks = Int where it >= 1

// How someone treats news. The defaults make an ordinary villager.
pub data Temperament {
  // The chance that they speak up at a meeting. Give the player 0.
  chatter: Percent = 60,
  // How far they take the word of anyone for whom `set_trust` hasn't been called.
  trust: Percent = 75,
  // They only believe what they're more certain of than this.
  doubt: Percent = 30,
  // The chance that they leave out the place when they tell a fresh story. They lose the target
  // half as often, and the doer a quarter as often.
  vagueness: Percent = 20,
  // The chance that they make a story bigger as they tell it.
  embellishment: Percent = 20,
  // How long they remember a trifle that they saw clearly. The gravest deeds last five times as
  // long, and hearsay starts fainter, so it goes sooner.
  memory: Ticks = 200,
}

// Each 25 points of impact make a story last as long again as a trifle does.
pub fn fading(memory: Ticks, impact: Impact) -> Weight {
  (weight.full * 25).ceil_div(25 + impact.abs()).ceil_div(memory)
}
