// Which unpublished documents need which. They're numbered from 0.

// `direct[a]` has the documents that a's own text requires.
pub data Needs { direct: List<List<Size>> }
  where every needed in direct {
    every document in needed { document < direct.size }
  }

pub fn Needs.size(self) -> Size { @direct.size }

// Whether `from` needs `to` by way of the documents in `chain`, which includes them both.
pub spec fn Needs.leads(self, from: Int, to: Int, chain: [Size]) -> Bool {
  chain.size > 0
    and chain[0] == from
    and chain[chain.size - 1] == to
    and (every document in chain { document < @direct.size })
    and every at in 1..chain.size { @direct[chain[at - 1]].has(chain[at]) }
}
