// Works out which blockers hold up each document, and ranks them by the drafts that they'd free.
import ./needs { Needs }

// Whether a document needs no blocker, however indirectly, apart from itself.
pub spec fn is_clear(needs: Needs, is_blocker: [Bool], document: Int) -> Bool {
  every other: Size, chain: [Size] {
    if needs.leads(document, other, chain) and other != document { is_blocker.get(other) == false }
  }
}

// Returns the blockers that a document needs, however indirectly, apart from itself.
pub fn holding_up(needs: Needs, is_blocker: [Bool], document: Size) -> List<Size> {
  require is_blocker.size == needs.size(), document < needs.size()

  // No blocker is missed.
  claim every blocker: Size, chain: [Size] {
    if needs.leads(document, blocker, chain) and is_blocker[blocker] and blocker != document {
      result.has(blocker)
    }
  }

  claim every blocker in result { is_blocker[blocker] and blocker != document }

  needs.reached_from(document).filter(other => is_blocker[other] and other != document)
}

pub data Blocker {
  document: Size,
  frees: List<Size> = [],  // the drafts that wait for no other blocker
  holds_up: Int = 0,       // how many drafts wait for it, alone or with others
}

// `waits[d]` is how many blockers hold up document d.
pub data Tally { ranking: List<Blocker>, waits: List<Size> }

// Ranks every blocker: first by the drafts that it frees, then by those that it holds up, and then
// by its number.
pub fn tally(needs: Needs, is_blocker: [Bool]) -> Tally {
  require is_blocker.size == needs.size()
  claim result.waits.size == needs.size()
  claim every document, count in result.waits {
    if count == 0 { is_clear(needs, is_blocker, document) }
  }

  claim every blocker in result.ranking { blocker.frees.size <= result.ranking[0].frees.size }

  var counts = List.filled_by(needs.size(), document => Blocker { document })
  var waits = List<Size>()
  for document in 0..needs.size() {
    blockers = holding_up(needs, is_blocker, document)
    waits.push(blockers.size)
    for blocker in blockers { counts[blocker].holds_up += 1 }
    if blockers is [only] { counts[only].frees.push(document) }
  }

  counts.retain(count => is_blocker[count.document])
  counts.sort_by(count => (-count.frees.size, -count.holds_up))
  Tally { ranking: counts, waits }
}
