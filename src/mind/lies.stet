// The lies that someone tells, and has told.

part of mind

pub fn Mind.start_lying(edit self, take chain: Chain) {
  claim @lies.get((old chain).deed) is some(lie) and lie.chain == old chain
  claim every held: Chain {
    if @holds(held) { (old self).holds(held) or held == old chain }
  }

  deed = chain.deed
  @lies[deed] = Route { chain, strength: weight.full }
  @note_lied(deed)
}

pub fn Mind.note_lied(edit self, deed: DeedId) { @lied_about.add(deed) }

pub fn Mind.stop_lying(edit self, deed: DeedId) { _ = @lies.swap_remove(deed) }
