import ./model { Number, document_count }

fn waves_of(take direct: List<List<Size>>) -> List<Int> {
  schedule(Needs { direct }).map(place => place.wave)
}

test "a circle comes after all that any of its members needs" {
  expect waves_of([[1], [2], [1, 3], [4], [], [5]]) == [4, 3, 3, 2, 1, 1]
  expect waves_of([]).is_empty()
}

test "a long chain, and a large circle" {
  expect waves_of(List.filled_by(10_000, at => if at == 0 { [] } else { [at - 1] })).last()
    == 10_000
  expect waves_of(List.filled_by(10_000, at => [(at + 1) % 10_000])).all(wave => wave == 1)
}

test "the check rejects an early document, a split circle and a missing place" {
  (first, second) = (Place { wave: 1, group: 0 }, Place { wave: 2, group: 1 })
  expect is_in_order(Needs { direct: [[], [0]] }, [first, second])
  expect not is_in_order(Needs { direct: [[], [0]] }, [second, first])
  expect not is_in_order(Needs { direct: [[1], [0]] }, [first, second])
  expect not is_in_order(Needs { direct: [[], []] }, [first])
}

test "groups are exactly the circles, and each wave is the earliest" (
  links: List<(Number, Number)>,
) {
  leads = model.closure(links)
  places = schedule(model.needs_from(links))
  for a in 0..document_count {
    var earliest = 1
    for b in 0..document_count {
      expect (places[a].group == places[b].group) == (leads[a][b] and leads[b][a])
      if leads[a][b] and not leads[b][a] { earliest = max(earliest, places[b].wave + 1) }
    }

    expect places[a].wave == earliest
  }
}
