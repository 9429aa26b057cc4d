// All that has been fetched, and the one name that each document now goes by.
part proofs/catalog

import ./documents { Document, Record }
import ./names { Name }

pub type Catalog { pub readonly records: Map<Name, Record> }
  // Every replacement and every required reference was looked up too.
  claim every _, record in @records {
    every name: Name {
      if points_to(record, name) { @records.has(name) }
    }
  }

pub spec fn points_to(record: Record, name: Name) -> Bool {
  match record {
    :document(document) => document.required.names.has(name)
    :moved(successor) => successor == name
  }
}

// Looks up `asked` and all that it leads to, each name once. `look_up` is given a batch of names,
// which it may fetch at the same time, and returns their records in the same order.
pub fn gather(asked: [Name], look_up: fn([Name]) -> List<Record>) -> Catalog {
  claim every name in asked { result.records.has(name) }

  var records = Map<Name, Record>(), batch = Set.of(asked).keys()
  while not batch.is_empty() {
    invariant every name in asked { records.has(name) or batch.has(name) }
    invariant every _, record in records {
      every name: Name {
        if points_to(record, name) { records.has(name) or batch.has(name) }
      }
    }

    found = look_up(batch)
    spec before = records
    for at, name in batch {
      invariant every other, _ in before { records.has(other) }
      invariant every other in batch[..at] { records.has(other) }
      invariant every other, record in records { before.get(other) == record or found.has(record) }

      records[name] = found[at]
    }

    batch = named_in(found).filter(name => not records.has(name))
  }

  Catalog { records }
}

// The names that some records lead to, each once.
fn named_in(found: [Record]) -> List<Name> {
  claim every record in found {
    every name: Name {
      if points_to(record, name) { result.has(name) }
    }
  }

  Set.of(found.flat_map(record => leads_to(record))).keys()
}

fn leads_to(record: Record) -> List<Name> {
  claim every name: Name { result.has(name) == points_to(record, name) }

  match record {
    :document(document) => document.required.names
    :moved(successor) => [successor]
  }
}

const looping = documents.unavailable("its replacements go round in a loop")

pub data Current { name: Name, document: Document }

// The name after some replacements. One that isn't replaced stays as it is.
pub spec fn Catalog.after(self, name: Name, steps: Int) -> Name {
  if steps <= 0 { return name }
  last = @after(name, steps - 1)
  if @records.get(last) is some(:moved(successor)) { successor } else { last }
}

pub spec data Steps { count: Int }

// Whether `from` is `to`, or was replaced by it however indirectly.
pub spec fn Catalog.becomes(self, from: Name, to: Name) -> Bool {
  any steps: Steps { @after(from, steps.count) == to }
}

// Whether a name was never replaced, or is the first in a loop of replacements.
pub spec fn Catalog.is_final(self, name: Name) -> Bool {
  every other: Name {
    if @becomes(name, other) {
      @becomes(other, name) and name.sort_key() <= other.sort_key()
    }
  }
}

pub spec fn Catalog.stands_for(self, name: Name, now: Name) -> Bool {
  @becomes(name, now) and @is_final(now)
}

// Whether it has a final name, and what was fetched for that name. A loop counts as not fetched.
pub spec fn Catalog.is_current(self, current: Current) -> Bool {
  @is_final(current.name) and match @records.get(current.name) {
    some(:document(document)) => current.document == document
    some(:moved(_)) => current.document.problem is not none and current.document == looping
    none => false
  }
}

// Whatever a name becomes on the way, it still stands for the same document.
pub proof fn stands_for_same(known: Catalog, name: Name, later: Name, now: Name) {
  require known.stands_for(name, now), known.becomes(name, later)
  claim known.stands_for(later, now)

  prove every first: Steps, second: Steps {
    if known.after(name, first.count) == later and known.after(name, second.count) == now {
      known.becomes(later, now)
    }
  } by {
    if first.count <= second.count {
      becomes_after(known, name, first, second)
    } else {
      becomes_after(known, name, second, first)
    }
  }
}

// A name stands for one document at most.
pub proof fn stands_for_one(known: Catalog, name: Name, a: Name, b: Name) {
  require known.stands_for(name, a), known.stands_for(name, b)

  about known.stands_for(name, a), known.stands_for(name, b)
  claim a == b

  stands_for_same(known, name, a, b)
}

// An old name and its replacement stand for the same document.
pub proof fn renamed_counts_once(known: Catalog, name: Name, successor: Name) {
  require known.records.get(name) is some(:moved(next)) and next == successor
  claim every now: Name {
    if known.stands_for(name, now) { known.stands_for(successor, now) }
  }

  prove known.after(name, Steps { count: 1 }.count) == successor
  prove every now: Name {
    if known.stands_for(name, now) { known.stands_for(successor, now) }
  } by {
    stands_for_same(known, name, successor, now)
  }
}

// A name that wasn't replaced stands for its own document.
pub proof fn stands_for_itself(known: Catalog, name: Name) {
  require known.records.get(name) is some(:document(_))
  claim every now: Name { known.stands_for(name, now) == (now == name) }

  document_is_final(known, name)
}

// Follows a name that was gathered through its replacements, to the document that it stands for
// now.
pub fn Catalog.current(self, start: Name) -> Current {
  claim @stands_for(start, result.name) and @is_current(result)

  var passed = Set<Name>(), name = start
  while not passed.has(name) {
    invariant name == @after(start, passed.size)
    invariant every at, earlier in passed.keys() {
      earlier == @after(start, at) and @records.get(earlier) is some(:moved(_))
    }

    spec steps = Steps { count: passed.size }
    passed.add(name)
    match @records.get(name) else panic("every name that a record leads to is gathered") {
      :document(document) => {
        proof document_is_final(self, name)
        prove @after(start, steps.count) == name
        return Current { name, document }
      }
      :moved(successor) => name = successor
    }
  }

  // The names in a loop are one blocker, wherever the loop was entered.
  path = passed.keys()
  in_loop = path[(path.find(name) else panic("the name was passed before"))..]
  first = in_loop.min_by(each => each.sort_key()) else panic("a loop has a name")
  prove every at in 0..path.size {
    @records.get(path[at]) is some(:moved(next)) and next == @after(start, at + 1)
  }

  prove @is_loop(in_loop)
  proof first_in_loop_is_final(self, in_loop, first)
  prove every at in 0..path.size { @becomes(start, path[at]) } by {
    becomes_after(self, start, Steps { count: 0 }, Steps { count: at })
  }

  Current { name: first, document: looping }
}

// Every name that was gathered, in the order of a report.
pub fn Catalog.names(self) -> List<Name> {
  claim every name: Name { result.has(name) == @records.has(name) }
  claim result.all_distinct(name => name)

  @records.keys().sorted_by(name => name.sort_key())
}

// Whether one of a document's required references stands for `other`.
pub spec fn Catalog.requires(self, document: Document, other: Name) -> Bool {
  any name in document.required.names { @stands_for(name, other) }
}

// The other documents that one requires, each once and by its current name.
pub fn Catalog.required_by(self, citing: Current) -> List<Current> {
  claim every other in result {
    @is_current(other) and other.name != citing.name and @requires(citing.document, other.name)
  }

  // No reference is lost, and none is counted twice.
  claim every name in citing.document.required.names {
    @stands_for(name, citing.name) or any other in result { @stands_for(name, other.name) }
  }

  claim result.all_distinct(other => other.name)
  claim every other: Current {
    if @is_current(other) and other.name != citing.name and @requires(citing.document, other.name) {
      result.has(other)
    }
  }

  var required = citing.document.required.names.map(name => @current(name))
  required.retain(other => other.name != citing.name)
  required.sort_by(other => other.name.sort_key())
  required.dedup()
  required
}
