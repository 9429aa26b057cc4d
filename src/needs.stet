// Which unpublished documents need which. They're numbered from 0.

// `direct[a]` has the documents that a's own text requires.
pub data Needs { direct: List<List<Size>> }
  where every needed in direct {
    every document in needed { document < direct.size }
  }

pub fn Needs.size(self) -> Size { @direct.size }

// Whether `from` needs `to` by way of the documents in `chain`, which includes them both.
pub spec fn Needs.leads(self, from: Int, to: Int, chain: [Size]) -> Bool {
  chain.size > 0
    and chain[0] == from
    and chain[chain.size - 1] == to
    and (every document in chain { document < @direct.size })
    and every at in 1..chain.size { @direct[chain[at - 1]].has(chain[at]) }
}

// Whether `from` is `to` or needs it, however indirectly.
pub spec fn Needs.reaches(self, from: Int, to: Int) -> Bool {
  any chain: [Size] { @leads(from, to, chain) }
}

// Returns `start` and all that it needs, however indirectly, nearest first.
pub fn Needs.reached_from(self, start: Size) -> List<Size> {
  require start < @size()
  claim every document in result { document < @size() }
  claim every to: Size, chain: [Size] {
    if @leads(start, to, chain) { result.has(to) }
  }

  claim every document in result { @reaches(start, document) }
  claim result.all_distinct(document => document)

  var is_found = List.filled(@size(), false), found: List<Size> = [start], done = 0
  is_found[start] = true
  spec var chains: [[Size]] = [[start]]  // the way by which each document was found
  while done < found.size {
    invariant chains.size == found.size
    invariant every at, chain in chains { @leads(start, found[at], chain) and chain.size <= at + 1 }
    invariant every document in found { is_found[document] }

    // In the end, `found` has all that its documents need, so no chain can leave it.
    invariant every document in 0..@size() {
      if is_found[document] { found.has(document) }
    }

    invariant every at in 0..done {
      every needed in @direct[found[at]] { is_found[needed] }
    }

    for needed in @direct[found[done]] {
      if not is_found[needed] {
        is_found[needed] = true
        found.push(needed)
        spec chains = chains + [chains[done] + [needed]]
      }
    }

    done += 1
  }

  found
}
