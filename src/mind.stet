// What one person remembers.

import ./chain { Chain }
import ./story { DeedId, PersonId }
import ./weight { Weight }

// One source's story of one deed, as somebody remembers it.
pub data Report {
  chain: Chain,
  // How sure its teller was, or how clearly a witness saw it.
  strength: Weight,
}

// The reports of one deed, by their source.
pub type Reports = Map<PersonId, Report>

pub data Mind { memories: Map<DeedId, Reports> = Map() }

pub fn Mind.remember(edit self, take report: Report) {
  source = report.chain.source()
  @memories.get_or_insert(report.chain.deed, Map()).put(source, report)
}
