// Lemmas that tie the plan's needs to what was fetched.
part of plan

// Whether the name stands for a document that `from` needs, by a chain of at most `most` documents.
spec fn Plan.gets_to(self, known: Catalog, from: Int, name: Name, most: Int) -> Bool {
  any to in 0..@pending.size {
    known.stands_for(name, @pending[to].name)
      and any chain: [Size] { @needs.leads(from, to, chain) and chain.size <= most }
  }
}

proof fn trail_is_followed(known: Catalog, plan: Plan, from: Size, trail: [Name]) {
  require plan.follows(known), from < plan.pending.size
  require is_trail(known, trail), known.stands_for(trail[0], plan.pending[from].name)
  require known.records.has(trail[0])
  claim is_published(known, trail[trail.size - 1])
    or plan.gets_to(known, from, trail[trail.size - 1], trail.size)

  if trail.size == 1 {
    prove plan.needs.leads(from, from, [from])
  } else {
    trail_is_followed(known, plan, from, trail[..trail.size - 1])
    name = trail[trail.size - 2]
    next = trail[trail.size - 1]
    if known.records.get(name) is some(:moved(_)) {
      catalog.renamed_counts_once(known, name, next)
    } else {
      catalog.stands_for_itself(known, name)
      prove every to in 0..plan.pending.size {
        every chain: [Size] {
          if known.stands_for(name, plan.pending[to].name)
              and plan.needs.leads(from, to, chain)
              and chain.size < trail.size {
            is_published(known, next) or plan.gets_to(known, from, next, trail.size)
          }
        }
      } by {
        reference_is_followed(known, plan, from, to, chain, next, trail.size)
      }
    }
  }
}

proof fn reference_is_followed(
  known: Catalog,
  plan: Plan,
  from: Size,
  to: Int,
  chain: [Size],
  cited: Name,
  most: Int,
) {
  require plan.follows(known),
    0 <= to < plan.pending.size,
    plan.needs.leads(from, to, chain),
    chain.size < most <= 1 << 48
  require plan.pending[to].document.required.names.has(cited), known.records.has(cited)
  claim is_published(known, cited) or plan.gets_to(known, from, cited, most)

  prove every other, each in plan.pending {
    if known.stands_for(cited, each.name) { plan.gets_to(known, from, cited, most) }
  } by {
    if other != to {
      prove plan.needs.direct[to].has(other)
      prove plan.needs.leads(from, other, chain + [other])
    }
  }
}
