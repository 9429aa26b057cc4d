// Lemmas about chains and loops of replacements.
part of catalog

proof fn steps_add_up(known: Catalog, name: Name, first: Steps, second: Steps) {
  require first.count >= 0, second.count >= 0
  claim known.after(known.after(name, first.count), second.count)
    == known.after(name, first.count + second.count)
  decreases second.count

  if second.count > 0 {
    steps_add_up(known, name, first, Steps { count: second.count - 1 })
  }
}

proof fn becomes_after(known: Catalog, name: Name, first: Steps, second: Steps) {
  require first.count <= second.count
  claim known.becomes(known.after(name, first.count), known.after(name, second.count))

  start = max(first.count, 0)
  rest = Steps { count: max(second.count, 0) - start }
  steps_add_up(known, name, Steps { count: start }, rest)
}

proof fn document_is_final(known: Catalog, name: Name) {
  require known.records.get(name) is some(:document(_))
  claim known.is_final(name)
  claim every other: Name { known.becomes(name, other) == (other == name) }

  prove every steps: Steps { known.after(name, steps.count) == name } by {
    stays(known, name, steps)
  }
}

proof fn stays(known: Catalog, name: Name, steps: Steps) {
  require known.records.get(name) is some(:document(_))
  claim known.after(name, steps.count) == name
  decreases steps.count

  if steps.count > 0 { stays(known, name, Steps { count: steps.count - 1 }) }
}

// Whether each name is replaced by the next, and the last by the first.
spec fn Catalog.is_loop(self, names: [Name]) -> Bool {
  names.size > 0 and every at, name in names {
    @records.get(name) is some(:moved(successor))
      and successor == names[if at + 1 == names.size { 0 } else { at + 1 }]
  }
}

proof fn stays_in_loop(known: Catalog, names: [Name], name: Name, steps: Steps) {
  require known.is_loop(names), names.has(name)
  claim names.has(known.after(name, steps.count))
  decreases steps.count

  if steps.count > 0 {
    stays_in_loop(known, names, name, Steps { count: steps.count - 1 })
  }
}

proof fn goes_round(known: Catalog, names: [Name], from: Int, steps: Steps) {
  require known.is_loop(names), 0 <= from < names.size, 0 <= steps.count <= names.size
  claim known.after(names[from], steps.count)
    == names[
      if from + steps.count < names.size {
        from + steps.count
      } else {
        from + steps.count - names.size
      }
    ]
  decreases steps.count

  if steps.count > 0 {
    goes_round(known, names, from, Steps { count: steps.count - 1 })
  }
}

proof fn comes_round(known: Catalog, names: [Name], from: Int, to: Int) {
  require known.is_loop(names), 0 <= from < names.size, 0 <= to < names.size
  claim known.becomes(names[from], names[to])

  steps = Steps { count: if from <= to { to - from } else { to - from + names.size } }
  goes_round(known, names, from, steps)
}

proof fn first_in_loop_is_final(known: Catalog, names: [Name], first: Name) {
  require known.is_loop(names), names.has(first)
  require every name in names { first.sort_key() <= name.sort_key() }
  claim known.is_final(first)
  claim every name in names { known.becomes(name, first) }

  prove every from in 0..names.size {
    every to in 0..names.size { known.becomes(names[from], names[to]) }
  } by {
    comes_round(known, names, from, to)
  }

  prove every steps: Steps { names.has(known.after(first, steps.count)) } by {
    stays_in_loop(known, names, first, steps)
  }
}
