// The plan of publication: every unpublished document, with its wave and what holds it up.
import ./blockers { Tally }
import ./catalog { Catalog, Current }
import ./names { Name }
import ./needs { Needs }
import ./waves { Place }

// A document's number is its position in `pending`, which is in the order of the names.
pub type Plan {
  pub readonly pending: List<Current>,
  pub readonly needs: Needs,
  pub readonly places: List<Place>,
  pub readonly tally: Tally,
  is_blocker: List<Bool>,
}
  claim @needs.size() == @pending.size and @tally.waits.size == @pending.size
  claim @is_blocker == @pending.map(each => each.document.is_blocker())
  claim waves.is_in_order(@needs, @places)
  claim every document, count in @tally.waits {
    (count == 0) == blockers.is_clear(@needs, @is_blocker, document)
  }
  claim @tally == blockers.tally(@needs, @is_blocker)

pub fn Plan.new(known: Catalog) -> Plan {
  pending = unpublished(known)
  links = needs_among(known, pending)
  is_blocker = pending.map(each => each.document.is_blocker())
  Plan {
    pending,
    needs: links,
    places: waves.schedule(links),
    tally: blockers.tally(links, is_blocker),
    is_blocker,
  }
}

// A name that has moved is left out, so that its document counts once.
fn unpublished(known: Catalog) -> List<Current> {
  known.names().filter_map(name => {
    current = known.current(name)
    if current.name == name and not current.document.is_published() { current } else { none }
  })
}

fn needs_among(known: Catalog, pending: [Current]) -> Needs {
  claim result.size() == pending.size

  var numbers = Map<Name, Size>()
  for number, each in pending { numbers[each.name] = number }

  Needs {
    direct: pending.map(each => {
      needed = known.required_by(each).filter(other => not other.document.is_published())
      needed.map(other => numbers.get(other.name) else panic("what's unpublished is pending"))
    }),
  }
}

// Whether the document is finished and nothing holds it up, so that it can go out in its wave.
pub fn Plan.is_ready(self, document: Size) -> Bool {
  require document < @pending.size

  // Nothing is called ready on top of a document that's unfinished or couldn't be fetched.
  claim every other: Size, chain: [Size] {
    if result and @needs.leads(document, other, chain) {
      @pending[other].document.problem is none
        and @pending[other].document.stage is :approved | :published
    }
  }

  // Nothing else keeps a draft from being ready.
  claim result or any other in 0..@pending.size {
    @needs.reaches(document, other)
      and (@pending[other].document.problem is not none
        or @pending[other].document.stage != :approved)
  }

  prove @needs.leads(document, document, [document])
  not @is_blocker[document] and @tally.waits[document] == 0
}

pub fn Plan.holding_up(self, document: Size) -> List<Size> {
  require document < @pending.size
  claim every other: Size {
    result.has(other) == blockers.waits_for(@needs, @is_blocker, document, other)
  }

  blockers.holding_up(@needs, @is_blocker, document).sorted()
}

// Returns each wave's groups, in order. A group is one document, or a circle.
pub fn Plan.waves(self) -> List<List<List<Size>>> {
  var groups = Map<Size, List<Size>>()
  for document, place in @places { groups.get_or_insert(place.group, []).push(document) }

  var by_wave = List<List<List<Size>>>()
  for _, members in groups {
    wave = @places[members[0]].wave
    while by_wave.size < wave { by_wave.push([]) }
    by_wave[wave - 1].push(members)
  }

  by_wave
}
