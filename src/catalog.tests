import ./references { Required }

fn requiring(take required: List<Name>) -> Record {
  :document(Document { stage: :approved, required: Required { names: required } })
}

// Gathers from a world in which RFC n has the nth record, and checks that none is asked for twice.
fn gathered(world: [Record], asked: [Name]) -> Catalog {
  var seen = Set<Name>()
  gather(asked, batch => batch.map(name => {
    expect not seen.has(name)
    seen.add(name)
    :rfc(number) = name else panic("these tests only use numbers")
    world[number - 1]
  }))
}

test "what's needed is gathered once, and nothing else" {
  world = [
    requiring([:rfc(2), :rfc(3)]),
    requiring([:rfc(1), :rfc(3)]),
    :moved(:rfc(5)),
    requiring([]),
    requiring([]),
  ]
  expect gathered(world, [:rfc(1), :rfc(1)]).names() == [:rfc(1), :rfc(2), :rfc(3), :rfc(5)]
}

test "a name is followed through several replacements" {
  catalog = gathered([:moved(:rfc(2)), :moved(:rfc(3)), requiring([])], [:rfc(1)])
  expect catalog.current(:rfc(each(1, 2, 3))).name == :rfc(3)
}

test "a loop of replacements is one blocker" {
  catalog = gathered([:moved(:rfc(3)), :moved(:rfc(3)), :moved(:rfc(2))], [:rfc(1)])
  current = catalog.current(:rfc(each(1, 2, 3)))
  expect current.name == :rfc(2) and current.document.is_blocker()
}

type Number = Int where 1 <= it <= 6

test "a name and its successor are the same document" (successors: [Number?; 6]) {
  world =
    successors.map(next => if next is some(n) { Record.moved(:rfc(n)) } else { requiring([]) })
  catalog = gathered(world, List.filled_by(6, at => Name.rfc(at + 1)))
  for at, next in successors {
    current = catalog.current(:rfc(at + 1))
    if next is some(n) {
      expect current == catalog.current(:rfc(n))
    } else {
      expect current.name == :rfc(at + 1)
    }
  }
}
