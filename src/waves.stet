// Puts the documents in waves of publication, and finds the circles that have to go out together.
import graph
import ./needs { Needs }

// Documents have the same `group` if they need each other. A group of two or more is a circle.
pub data Place { wave: Int, group: Size }

// Gives each document the earliest wave that it can have, counting from 1.
pub fn schedule(needs: Needs) -> List<Place> {
  claim is_in_order(needs, result)

  groups = graph.Graph
    .of(needs.direct, (edges, needed) => {
      for document in needed { edges.add(document) }
    })
    .strongly_connected_components()

  // The library numbers each group after those that it needs.
  var waves = List.filled(groups.count, 1)
  for group in 0..groups.count {
    for member in groups.members(group) {
      for needed in needs.direct[member] {
        other = groups.labels[needed]
        if other != group { waves[group] = max(waves[group], waves[other] + 1) }
      }
    }
  }

  places = groups.labels.map(group => Place { wave: waves[group], group })
  if not is_in_order(needs, places) { panic("the groups come in order of their needs") }
  places
}

// Whether each document comes after all that it needs, or with those of its own group.
pub fn is_in_order(needs: Needs, places: [Place]) -> Bool {
  places.size == needs.size() and every document, needed in needs.direct {
    needed.all(other => {
      places[other].wave < places[document].wave or places[other] == places[document]
    })
  }
}

// In such an order, no document comes before one that it needs, however indirectly.
pub proof fn none_comes_early(needs: Needs, places: [Place], from: Size, to: Size, chain: [Size]) {
  require is_in_order(needs, places), needs.leads(from, to, chain)
  claim places[to].wave < places[from].wave or places[to] == places[from]

  if chain.size > 1 {
    none_comes_early(needs, places, from, chain[chain.size - 2], chain[..chain.size - 1])
  }
}

// In such an order, documents that need each other are in one circle and share a wave.
pub proof fn circles_stay_together(
  needs: Needs,
  places: [Place],
  a: Size,
  b: Size,
  there: [Size],
  back: [Size],
) {
  require is_in_order(needs, places), needs.leads(a, b, there), needs.leads(b, a, back)
  claim places[a] == places[b]

  // Neither can come before the other.
  none_comes_early(needs, places, a, b, there)
  none_comes_early(needs, places, b, a, back)
}
