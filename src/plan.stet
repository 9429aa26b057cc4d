// The plan of publication: every unpublished document, with its wave and what holds it up.
import ./blockers { Tally }
import ./catalog { Catalog, Current }
import ./names { Name }
import ./needs { Needs }
import ./waves { Place }

// A document's number is its position in `pending`, which is in the order of the names.
pub type Plan {
  pub readonly pending: List<Current>,
  pub readonly needs: Needs,
  pub readonly places: List<Place>,
  pub readonly tally: Tally,
  is_blocker: List<Bool>,
}
  claim @needs.size() == @pending.size and @tally.waits.size == @pending.size
  claim @is_blocker == @pending.map(each => each.document.is_blocker())
  claim waves.is_in_order(@needs, @places) and waves.has_whole_groups(@places)
  claim every document, count in @tally.waits {
    (count == 0) == blockers.is_clear(@needs, @is_blocker, document)
  }
  claim @tally == blockers.tally(@needs, @is_blocker)

pub fn Plan.new(known: Catalog) -> Plan {
  pending = unpublished(known)
  links = needs_among(known, pending)
  is_blocker = pending.map(each => each.document.is_blocker())
  Plan {
    pending,
    needs: links,
    places: waves.schedule(links),
    tally: blockers.tally(links, is_blocker),
    is_blocker,
  }
}

// A name that has moved is left out, so that its document counts once.
fn unpublished(known: Catalog) -> List<Current> {
  known.names().filter_map(name => {
    current = known.current(name)
    if current.name == name and not current.document.is_published() { current } else { none }
  })
}

fn needs_among(known: Catalog, pending: [Current]) -> Needs {
  claim result.size() == pending.size

  var numbers = Map<Name, Size>()
  for number, each in pending { numbers[each.name] = number }

  Needs {
    direct: pending.map(each => {
      needed = known.required_by(each).filter(other => not other.document.is_published())
      needed.map(other => numbers.get(other.name) else panic("what's unpublished is pending"))
    }),
  }
}

// Whether the document is finished and nothing holds it up, so that it can go out in its wave.
pub fn Plan.is_ready(self, document: Size) -> Bool {
  require document < @pending.size

  // Nothing is called ready on top of a document that's unfinished or couldn't be fetched.
  claim every other: Size, chain: [Size] {
    if result and @needs.leads(document, other, chain) {
      @pending[other].document.problem is none
        and @pending[other].document.stage is :approved | :published
    }
  }

  // Nothing else keeps a draft from being ready.
  claim result or any other in 0..@pending.size {
    @needs.reaches(document, other)
      and (@pending[other].document.problem is not none
        or @pending[other].document.stage != :approved)
  }

  prove @needs.leads(document, document, [document])
  not @is_blocker[document] and @tally.waits[document] == 0
}

pub fn Plan.holding_up(self, document: Size) -> List<Size> {
  require document < @pending.size
  claim every other: Size {
    result.has(other) == blockers.waits_for(@needs, @is_blocker, document, other)
  }

  blockers.holding_up(@needs, @is_blocker, document).sorted()
}

// Returns each wave's groups, in order. A group is one document, or a circle.
pub fn Plan.waves(self) -> List<List<List<Size>>> {
  claim waves.shows(result, @places)

  waves.list(@places)
}

// Whether the document is in this group of this wave. Both count from 0.
pub spec fn is_listed(
  listing: [List<List<Size>>],
  document: Size,
  wave: Size,
  group: Size,
) -> Bool {
  wave < listing.size and group < listing[wave].size and listing[wave][group].has(document)
}

// Wherever two documents are listed, one that the other needs is in an earlier wave or in its
// circle. So those that need each other are in one circle, and none is listed in two places.
pub proof fn none_is_listed_early(
  plan: Plan,
  listing: [List<List<Size>>],
  from: Size,
  to: Size,
  chain: [Size],
) {
  require waves.shows(listing, plan.places), plan.needs.leads(from, to, chain)
  claim every wave: Size, group: Size, needed_wave: Size, needed_group: Size {
    if is_listed(listing, from, wave, group) and is_listed(listing, to, needed_wave, needed_group) {
      needed_wave < wave or (needed_wave == wave and needed_group == group)
    }
  }

  waves.none_comes_early(plan.needs, plan.places, from, to, chain)
}
