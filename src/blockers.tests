import ./model { Number, document_count }

test "a blocker that frees one draft ranks above two that hold up more between them" {
  needs = Needs { direct: [[], [], [], [0, 1], [3], [2]] }
  expect tally(needs, [true, true, true, false, false, false]) == Tally {
    ranking: [
      Blocker { document: 2, frees: [5], holds_up: 1 },
      Blocker { document: 0, holds_up: 2 },
      Blocker { document: 1, holds_up: 2 },
    ],
    waits: [0, 0, 0, 2, 2, 1],
  }
}

test "a blocker in a circle holds up the others, and not itself" {
  expect tally(Needs { direct: [[1], [0]] }, [true, false])
    == Tally { ranking: [Blocker { document: 0, frees: [1], holds_up: 1 }], waits: [0, 1] }
}

test "no documents, no blockers" {
  expect tally(Needs { direct: [] }, []) == Tally { ranking: [], waits: [] }
}

test "a blocker frees just the drafts that stop waiting when it's finished" (
  links: List<(Number, Number)>,
  is_blocker: [Bool; document_count],
) {
  leads = model.closure(links)
  all = List.filled_by(document_count, document => Size(document))
  waits_for = all.map(a => all.filter(b => b != a and leads[a][b] and is_blocker[b]))

  var expected = List<Blocker>()
  for finished in all.filter(document => is_blocker[document]) {
    held = all.filter(a => waits_for[a].has(finished))
    frees = held.filter(a => waits_for[a].all(b => b == finished))
    at = expected.count(other => (other.frees.size, other.holds_up) >= (frees.size, held.size))
    expected.insert(at, Blocker { document: finished, frees, holds_up: held.size })
  }

  expect tally(model.needs_from(links), is_blocker)
    == Tally { ranking: expected, waits: waits_for.map(blockers => blockers.size) }
}
