// What goes in a saved game.

import bytes { Bytes }
import crc
import ./chain { Chain }
import ./chronicle { Chronicle }
import ./mind { Mind, Minds, Reports, has_chain }
import ./story { PersonId }

pub data SavedVillage { minds: Minds, chronicle: Chronicle, now: Int, seed: u64 }

pub SavedVillage is Bytes { is_saved = true }

// A save is this mark, the village, and a checksum of both. The first two versions saved just the
// village, which never begins like this.
const mark = "WGAV"

spec fn is_sealed(saved: [u8]) -> Bool {
  end = saved.size - 4
  end >= 4
    and saved[..4] == mark.bytes
    and big_endian(saved[end..]) == crc.crc32_of(0, saved[..end])
}

pub fn SavedVillage.encode(self) -> List<u8> {
  // **Replay.** A save reads back as what was written.
  claim is_sealed(result) and bytes.is_copy(decode(result), self)

  var saved = copy mark.bytes
  bytes.encode_to(self, edit saved)
  spec body = saved[4..]
  prove bytes.spells(body, self)
  saved.put_be32(crc.crc32(0, saved))
  prove saved[4..saved.size - 4] == body
  saved
}

pub fn decode(saved: [u8]) -> SavedVillage? {
  claim if saved.starts_with(mark) and not is_sealed(saved) { result is none }
  claim every village: SavedVillage {
    if is_sealed(saved) and bytes.spells(saved[4..saved.size - 4], village) {
      bytes.is_copy(result, village)
    }
  }

  if not saved.starts_with(mark) { return bytes.try_decode<SavedVillage>(saved) }
  end = saved.size - 4
  if end < mark.size or saved.be32(end) != crc.crc32(0, saved[..end]) { return none }
  prove is_sealed(saved)
  bytes.try_decode<SavedVillage>(saved[mark.size..end])
}

// A save is refused if any one byte after its mark has changed.
pub proof fn damage_shows(saved: [u8], at: Int, byte: u8) {
  require is_sealed(saved), 4 <= at < saved.size, byte != saved[at]

  spec damaged = saved.with_item_at(at, byte)
  claim damaged[..4] == mark.bytes and not is_sealed(damaged)

  end = saved.size - 4
  if at < end {
    crc.crc32_shows_change(0, saved[..end], at, byte)
    prove damaged[..end] == saved[..end].with_item_at(at, byte)
  }
}

// Whether every chain runs from a witness or a declared liar to the person who holds it. A damaged
// file could say otherwise.
pub fn SavedVillage.is_sound(self) -> Bool {
  claim if result {
    every person: PersonId, chain: Chain {
      if has_chain(@minds, person, chain) { @is_sound_chain(person, chain) }
    }
  }

  every person, held in @minds { @is_sound_mind(person, held) }
}

fn SavedVillage.is_sound_mind(self, person: PersonId, held: Mind) -> Bool {
  claim if result {
    every chain: Chain {
      if held.holds(chain) { @is_sound_chain(person, chain) }
    }
  }

  held.lies.all((_, lie) => @is_sound_chain(person, lie.chain))
    and held.memories.all((_, reports) => @are_sound_reports(person, reports))
}

fn SavedVillage.are_sound_reports(self, holder: PersonId, reports: Reports) -> Bool {
  claim if result {
    every source: PersonId {
      if reports.get(source) is some(routes) {
        routes.all(report => @is_sound_chain(holder, report.chain))
      }
    }
  }

  reports.all((_, routes) => routes.all(report => @is_sound_chain(holder, report.chain)))
}

fn SavedVillage.is_sound_chain(self, holder: PersonId, chain: Chain) -> Bool {
  chain.last().person == holder and @chronicle.vouches_for(chain)
}
