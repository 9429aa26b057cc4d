// All that has been fetched, and the one name that each document now goes by.
import ./documents { Document, Record }
import ./names { Name }

pub type Catalog { records: Map<Name, Record> }

// Looks up `asked` and all that it leads to, each name once. `look_up` is given a batch of names,
// which it may fetch at the same time, and returns their records in the same order.
pub fn gather(asked: [Name], look_up: fn([Name]) -> List<Record>) -> Catalog {
  var records = Map<Name, Record>(), batch = Set.of(asked).keys()
  while not batch.is_empty() {
    found = look_up(batch)
    for at, name in batch { records[name] = found[at] }
    batch = Set.of(found.flat_map(record => leads_to(record)))
      .keys()
      .filter(name => not records.has(name))
  }

  Catalog { records }
}

fn leads_to(record: Record) -> List<Name> {
  match record {
    :document(document) => document.required.names
    :moved(successor) => [successor]
  }
}

pub data Current { name: Name, document: Document }

// Follows a name that was gathered through its replacements, to the document that it stands for
// now.
pub fn Catalog.current(self, start: Name) -> Current {
  var passed = Set<Name>(), name = start
  while not passed.has(name) {
    passed.add(name)
    match @records.get(name) else panic("every name that a record leads to is gathered") {
      :document(document) => return Current { name, document }
      :moved(successor) => name = successor
    }
  }

  // The names in a loop are one blocker, wherever the loop was entered.
  path = passed.keys()
  in_loop = path[(path.find(name) else panic("the name was passed before"))..]
  Current {
    name: in_loop.min_by(each => each.sort_key()) else panic("a loop has a name"),
    document: documents.unavailable("its replacements go round in a loop"),
  }
}

// Every name that was gathered, in the order of a report.
pub fn Catalog.names(self) -> List<Name> { @records.keys().sorted_by(name => name.sort_key()) }

// The other documents that one requires, each once and by its current name.
pub fn Catalog.required_by(self, citing: Current) -> List<Current> {
  var required = citing.document.required.names.map(name => @current(name))
  required.retain(other => other.name != citing.name)
  required.sort_by(other => other.name.sort_key())
  required.dedup()
  required
}
