// What goes in a saved game.
//
// There have been five formats. All of them load, and tests/format-N.save is a real save in each.
//
//   Format  What it added                  How a reader tells
//   1       One route from each source     -
//   2       Several routes from a source   `Routes` is at version 2
//   3       A mark and a checksum          The save begins with the mark
//   4       Denials                        `Mind` has `denials`
//   5       Liars know that they've lied   `SavedVillage` is at version 2
//
// A format is of a whole save, and its number isn't written there. A `version` is Stet's count for
// one record, which only goes up when that record needs an `upgrade`.

import bytes { Bytes }
import crc
import ./chronicle { Chronicle }
import ./minds { Minds }

pub data SavedVillage { minds: Minds, chronicle: Chronicle, now: Int, seed: u64 }

pub SavedVillage is Bytes {
  is_saved = true
  version = 2

  // Before format 5, only the record said who had lied about what.
  fn upgrade(take old: SavedVillageV1) -> SavedVillage {
    var minds = take old.minds
    for (deed, liar) in old.chronicle.liars {
      if edit minds.get(liar) is some(mind) { mind.note_lied(deed) }
    }

    SavedVillage { minds, chronicle: old.chronicle, now: old.now, seed: old.seed }
  }
}

// Formats 1 to 4. The fields are the same as today's, but each mind is read with an empty
// `lied_about`. A default can't fill that in from the record, so it takes an upgrade, and an
// upgrade needs a type to start from.
data SavedVillageV1 { minds: Minds, chronicle: Chronicle, now: Int, seed: u64 }

pub SavedVillageV1 is Bytes

// A save is this mark, the village, and a checksum of both. Formats 1 and 2 are just the
// village, which never begins like this.
const mark = "WGAV"

spec fn is_sealed(saved: [u8]) -> Bool {
  end = saved.size - 4
  end >= 4
    and saved[..4] == mark.bytes
    and big_endian(saved[end..]) == crc.crc32_of(0, saved[..end])
}

pub fn SavedVillage.encode(self) -> List<u8> {
  // **Replay.** A save reads back as what was written.
  claim is_sealed(result) and bytes.is_copy(decode(result), self)

  var saved = copy mark.bytes
  bytes.encode_to(self, edit saved)
  saved.put_be32(crc.crc32(0, saved))
  saved
}

pub fn decode(saved: [u8]) -> SavedVillage? {
  claim if saved.starts_with(mark) and not is_sealed(saved) { result is none }
  claim every village: SavedVillage {
    if is_sealed(saved) and bytes.spells(saved[4..saved.size - 4], village) {
      bytes.is_copy(result, village)
    }
  }

  if not saved.starts_with(mark) { return bytes.try_decode<SavedVillage>(saved) }
  end = saved.size - 4
  if end < mark.size or saved.be32(end) != crc.crc32(0, saved[..end]) { return none }
  bytes.try_decode<SavedVillage>(saved[mark.size..end])
}

// A save is refused if any one byte after its mark has changed.
pub proof fn damage_shows(saved: [u8], at: Int, byte: u8) {
  require is_sealed(saved), 4 <= at < saved.size, byte != saved[at]

  spec damaged = saved.with_item_at(at, byte)
  claim damaged[..4] == mark.bytes and not is_sealed(damaged)

  end = saved.size - 4
  if at < end { crc.crc32_shows_change(0, saved[..end], at, byte) }
}
