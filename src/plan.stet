// The plan of publication: every unpublished document, with its wave and what holds it up.
part proofs/plan

import ./blockers { Tally }
import ./catalog { Catalog, Current }
import ./names { Name }
import ./needs { Needs }
import ./waves { Place }

// A document's number is its position in `pending`, which is in the order of the names.
pub type Plan {
  pub readonly pending: List<Current>,
  pub readonly needs: Needs,
  pub readonly places: List<Place>,
  pub readonly tally: Tally,
  is_blocker: List<Bool>,
}
  claim @needs.size() == @pending.size and @tally.waits.size == @pending.size
  claim @is_blocker == @pending.map(each => each.document.is_blocker())
  claim waves.is_in_order(@needs, @places) and waves.has_whole_groups(@places)
  claim every document, count in @tally.waits {
    (count == 0) == blockers.is_clear(@needs, @is_blocker, document)
  }
  claim @tally == blockers.tally(@needs, @is_blocker)

// Whether `pending` has each unpublished document that was gathered once, by its final name.
pub spec fn are_unpublished(known: Catalog, pending: [Current]) -> Bool {
  pending.all_distinct(each => each.name)
    and (every each in pending { known.is_current(each) and not each.document.is_published() })
    and every name, _ in known.records {
      is_published(known, name) or any each in pending { known.stands_for(name, each.name) }
    }
}

// Whether a name stands for a document that was fetched, and has been published.
pub spec fn is_published(known: Catalog, name: Name) -> Bool {
  any now, record in known.records {
    known.stands_for(name, now)
      and record is :document(document)
      and document.stage == :published
      and document.problem is none
  }
}

// Whether each document needs just those others that its required references stand for.
pub spec fn are_references(known: Catalog, pending: [Current], needs: Needs) -> Bool {
  needs.size() == pending.size and every citing, needed in needs.direct {
    are_references_of(known, pending, pending[citing], needed)
  }
}

pub spec fn are_references_of(
  known: Catalog,
  pending: [Current],
  citing: Current,
  needed: [Size],
) -> Bool {
  needed.all_distinct(other => other)
    and (every other in needed { other < pending.size })
    and every other, each in pending {
      needed.has(other) == (each.name != citing.name and known.requires(citing.document, each.name))
    }
}

pub spec fn Plan.follows(self, known: Catalog) -> Bool {
  are_unpublished(known, @pending) and are_references(known, @pending, @needs)
}

pub fn Plan.new(known: Catalog) -> Plan {
  claim result.follows(known)

  pending = unpublished(known)
  links = needs_among(known, pending)
  is_blocker = pending.map(each => each.document.is_blocker())
  Plan {
    pending,
    needs: links,
    places: waves.schedule(links),
    tally: blockers.tally(links, is_blocker),
    is_blocker,
  }
}

// A name that has moved is left out, so that its document counts once.
fn unpublished(known: Catalog) -> List<Current> {
  claim are_unpublished(known, result)

  pending = known.names().filter_map(name => {
    current = known.current(name)
    if current.name == name and not current.document.is_published() { current } else { none }
  })

  prove every name, _ in known.records {
    any now, _ in known.records { known.stands_for(name, now) }
  }

  prove every name, _ in known.records {
    if known.stands_for(name, name) {
      is_published(known, name) or any each in pending { each.name == name }
    }
  }

  pending
}

fn needs_among(known: Catalog, pending: [Current]) -> Needs {
  proved require are_unpublished(known, pending)
  claim are_references(known, pending, result)

  var numbers = Map<Name, Size>()
  for number, each in pending {
    invariant every name, at in numbers { at < pending.size and pending[at].name == name }

    numbers[each.name] = number
  }

  Needs { direct: pending.map(each => needs_of(each, known, pending, numbers)) }
}

fn needs_of(
  citing: Current,
  known: Catalog,
  pending: [Current],
  numbers: Map<Name, Size>,
) -> List<Size> {
  proved require are_unpublished(known, pending)
  proved require every name, at in numbers { at < pending.size and pending[at].name == name }
  claim are_references_of(known, pending, citing, result)

  required = known.required_by(citing)
  needed = required.filter(other => not other.document.is_published())
  prove every each in pending {
    if each.name != citing.name and known.requires(citing.document, each.name) { needed.has(each) }
  }

  needed.map(other => numbers.get(other.name) else panic("what's unpublished is pending"))
}

// Whether the document is finished and nothing holds it up, so that it can go out in its wave.
pub fn Plan.is_ready(self, document: Size) -> Bool {
  require document < @pending.size

  // Nothing is called ready on top of a document that's unfinished or couldn't be fetched.
  claim every other: Size, chain: [Size] {
    if result and @needs.leads(document, other, chain) {
      @pending[other].document.problem is none
        and @pending[other].document.stage is :approved | :published
    }
  }

  // Nothing else keeps a draft from being ready.
  claim result or any other in 0..@pending.size {
    @needs.reaches(document, other)
      and (@pending[other].document.problem is not none
        or @pending[other].document.stage != :approved)
  }

  prove @needs.leads(document, document, [document])
  not @is_blocker[document] and @tally.waits[document] == 0
}

// Whether each name's record leads to the next name, as its replacement or as a required reference
// of a document that isn't published.
pub spec fn is_trail(known: Catalog, trail: [Name]) -> Bool {
  trail.size > 0 and every at in 1..trail.size {
    match known.records.get(trail[at - 1]) {
      some(:moved(successor)) => successor == trail[at]
      some(:document(document)) =>
        document.stage != :published and document.required.names.has(trail[at])
      none => false
    }
  }
}

// Whether a name comes to a document that was fetched, and is approved or published.
pub spec fn is_finished(known: Catalog, name: Name) -> Bool {
  any now, record in known.records {
    known.becomes(name, now)
      and record is :document(document)
      and document.problem is none
      and document.stage is :approved | :published
  }
}

// The harm, in terms of what was fetched and not of the plan: following a ready draft's required
// references and their replacements never leads to anything unfinished, missing or in a loop.
pub proof fn ready_rests_on_finished(known: Catalog, plan: Plan, document: Size, trail: [Name]) {
  require plan.follows(known), document < plan.pending.size, plan.is_ready(document)
  require is_trail(known, trail), known.stands_for(trail[0], plan.pending[document].name)
  require known.records.has(trail[0])
  claim is_finished(known, trail[trail.size - 1])

  trail_is_followed(known, plan, document, trail)
}

pub fn Plan.holding_up(self, document: Size) -> List<Size> {
  require document < @pending.size
  claim every other: Size {
    result.has(other) == blockers.waits_for(@needs, @is_blocker, document, other)
  }

  blockers.holding_up(@needs, @is_blocker, document).sorted()
}

// Returns each wave's groups, in order. A group is one document, or a circle.
pub fn Plan.waves(self) -> List<List<List<Size>>> {
  claim waves.shows(result, @places)

  waves.list(@places)
}

// Whether the document is in this group of this wave. Both count from 0.
pub spec fn is_listed(
  listing: [List<List<Size>>],
  document: Size,
  wave: Size,
  group: Size,
) -> Bool {
  wave < listing.size and group < listing[wave].size and listing[wave][group].has(document)
}

// Wherever two documents are listed, one that the other needs is in an earlier wave or in its
// circle. So those that need each other are in one circle, and none is listed in two places.
pub proof fn none_is_listed_early(
  plan: Plan,
  listing: [List<List<Size>>],
  from: Size,
  to: Size,
  chain: [Size],
) {
  require waves.shows(listing, plan.places), plan.needs.leads(from, to, chain)
  claim every wave: Size, group: Size, needed_wave: Size, needed_group: Size {
    if is_listed(listing, from, wave, group) and is_listed(listing, to, needed_wave, needed_group) {
      needed_wave < wave or (needed_wave == wave and needed_group == group)
    }
  }

  waves.none_comes_early(plan.needs, plan.places, from, to, chain)
}
