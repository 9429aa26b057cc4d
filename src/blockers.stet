// Works out which blockers hold up each document, and ranks them by the drafts that they'd free.
import ./needs { Needs }

// Whether a document needs no blocker, however indirectly, apart from itself.
pub spec fn is_clear(needs: Needs, is_blocker: [Bool], document: Int) -> Bool {
  every other: Size, chain: [Size] {
    if needs.leads(document, other, chain) and other != document { is_blocker.get(other) == false }
  }
}

// Whether `other` is a blocker that the document needs, however indirectly, and isn't the document.
pub spec fn waits_for(needs: Needs, is_blocker: [Bool], document: Int, other: Int) -> Bool {
  is_blocker.get(other) == true and other != document and needs.reaches(document, other)
}

// Whether the document waits for this blocker, and would wait for nothing once that's finished.
pub spec fn is_freed_by(needs: Needs, is_blocker: [Bool], document: Int, blocker: Int) -> Bool {
  waits_for(needs, is_blocker, document, blocker) and every other in 0..needs.size() {
    if waits_for(needs, is_blocker, document, other) { other == blocker }
  }
}

// The documents below `end` that finishing a blocker would free.
pub spec fn freed_by(needs: Needs, is_blocker: [Bool], blocker: Int, end: Int) -> [Int] {
  range_list(0, end).filter(document => is_freed_by(needs, is_blocker, document, blocker))
}

// Returns the blockers that a document needs, however indirectly, apart from itself.
pub fn holding_up(needs: Needs, is_blocker: [Bool], document: Size) -> List<Size> {
  require is_blocker.size == needs.size(), document < needs.size()

  // No blocker is missed.
  claim every blocker: Size, chain: [Size] {
    if needs.leads(document, blocker, chain) and is_blocker[blocker] and blocker != document {
      result.has(blocker)
    }
  }

  claim every blocker in result { is_blocker[blocker] and blocker != document }

  // Nothing else is blamed, and none is counted twice.
  claim every other: Size {
    result.has(other) == waits_for(needs, is_blocker, document, other)
  }

  claim result.all_distinct(blocker => blocker)
  claim result.is_empty() == is_clear(needs, is_blocker, document)
  claim every other: Size {
    is_freed_by(needs, is_blocker, document, other) == (result is [only] and only == other)
  }

  found = needs.reached_from(document).filter(other => is_blocker[other] and other != document)

  // Finishing one of two different blockers frees nothing.
  prove if found.size > 1 {
    waits_for(needs, is_blocker, document, found[1]) and found[0] != found[1]
  }

  found
}

pub data Blocker {
  document: Size,
  frees: List<Size> = [],  // the drafts that wait for no other blocker
  holds_up: Int = 0,       // how many drafts wait for it, alone or with others
}

// Whether its counts are right for the documents below `end`.
pub spec fn Blocker.is_counted(self, needs: Needs, is_blocker: [Bool], end: Int) -> Bool {
  @frees == freed_by(needs, is_blocker, @document, end)
    and @holds_up
      == range_list(0, end).count(other => waits_for(needs, is_blocker, other, @document))
}

// `waits[d]` is how many blockers hold up document d.
pub data Tally { ranking: List<Blocker>, waits: List<Size> }

// Ranks every blocker: first by the drafts that it frees, then by those that it holds up, and then
// by its number.
pub fn tally(needs: Needs, is_blocker: [Bool]) -> Tally {
  require is_blocker.size == needs.size()
  claim result.waits.size == needs.size()
  claim every document, count in result.waits {
    (count == 0) == is_clear(needs, is_blocker, document)
  }

  claim every blocker in result.ranking { blocker.frees.size <= result.ranking[0].frees.size }

  // The ranking has each blocker, with just the drafts that it frees and holds up.
  claim every document in 0..needs.size() {
    result.ranking.any(blocker => blocker.document == document) == is_blocker[document]
  }

  claim every blocker in result.ranking { blocker.is_counted(needs, is_blocker, needs.size()) }

  // The report leaves out those that hold up nothing, which mustn't hide one that frees something.
  claim every blocker in result.ranking { blocker.frees.size <= blocker.holds_up }

  // Finishing any other document wouldn't free more than finishing the first.
  claim every other in 0..needs.size() {
    freed_by(needs, is_blocker, other, needs.size()).size
      <= (result.ranking.first()?.frees.size else 0)
  }

  var counts = List.filled_by(needs.size(), document => Blocker { document })
  var waits = List<Size>()
  for document in 0..needs.size() {
    invariant counts.size == needs.size()
    invariant every at, count in counts {
      count.document == at
        and count.is_counted(needs, is_blocker, document)
        and count.frees.size <= count.holds_up
    }

    blockers = holding_up(needs, is_blocker, document)
    waits.push(blockers.size)
    spec before = counts
    for done, blocker in blockers {
      invariant counts.size == before.size
      invariant every at, count in counts {
        count.document == at
          and count.frees == before[at].frees
          and count.holds_up == before[at].holds_up + if blockers[..done].has(at) { 1 } else { 0 }
      }

      counts[blocker].holds_up += 1
    }

    if blockers is [only] { counts[only].frees.push(document) }
    prove every at in 0..needs.size() {
      is_freed_by(needs, is_blocker, document, at) == (blockers is [one] and one == at)
    }
  }

  counts.retain(count => is_blocker[count.document])
  counts.sort_by(count => (-count.frees.size, -count.holds_up))
  Tally { ranking: counts, waits }
}
