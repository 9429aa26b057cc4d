// Puts the documents in waves of publication, and finds the circles that have to go out together.
import graph
import ./needs { Needs }

// Documents have the same `group` if they need each other. A group of two or more is a circle.
pub data Place { wave: Int, group: Size }

// Gives each document the earliest wave that it can have, counting from 1.
pub fn schedule(needs: Needs) -> List<Place> {
  claim is_in_order(needs, result) and has_whole_groups(result)

  groups = graph.Graph
    .of(needs.direct, (edges, needed) => {
      for document in needed { edges.add(document) }
    })
    .strongly_connected_components()

  // The library numbers each group after those that it needs.
  var waves = List.filled(groups.count, 1)
  for group in 0..groups.count {
    for member in groups.members(group) {
      for needed in needs.direct[member] {
        other = groups.labels[needed]
        if other != group { waves[group] = max(waves[group], waves[other] + 1) }
      }
    }
  }

  places = groups.labels.map(group => Place { wave: waves[group], group })
  if not is_in_order(needs, places) { panic("the groups come in order of their needs") }
  places
}

// Whether waves count from 1, and no group is split between two.
pub spec fn has_whole_groups(places: [Place]) -> Bool {
  every a in places {
    a.wave >= 1 and every b in places {
      if a.group == b.group { a.wave == b.wave }
    }
  }
}

// Whether each document comes after all that it needs, or with those of its own group.
pub fn is_in_order(needs: Needs, places: [Place]) -> Bool {
  places.size == needs.size() and every document, needed in needs.direct {
    needed.all(other => {
      places[other].wave < places[document].wave or places[other] == places[document]
    })
  }
}

// In such an order, no document comes before one that it needs, however indirectly.
pub proof fn none_comes_early(needs: Needs, places: [Place], from: Size, to: Size, chain: [Size]) {
  require is_in_order(needs, places), needs.leads(from, to, chain)
  claim places[to].wave < places[from].wave or places[to] == places[from]

  if chain.size > 1 {
    none_comes_early(needs, places, from, chain[chain.size - 2], chain[..chain.size - 1])
  }
}

// In such an order, documents that need each other are in one circle and share a wave.
pub proof fn circles_stay_together(
  needs: Needs,
  places: [Place],
  a: Size,
  b: Size,
  there: [Size],
  back: [Size],
) {
  require is_in_order(needs, places), needs.leads(a, b, there), needs.leads(b, a, back)
  claim places[a] == places[b]

  // Neither can come before the other.
  none_comes_early(needs, places, a, b, there)
  none_comes_early(needs, places, b, a, back)
}

// The documents of one group, in order.
pub spec fn members_of(places: [Place], group: Int) -> [Int] {
  range_list(0, places.size).filter(document => places[document].group == group)
}

// Whether `listing`, which has each wave's groups, shows every document once and in its place.
pub spec fn shows(listing: [List<List<Size>>], places: [Place]) -> Bool {
  (every document, place in places {
    1 <= place.wave <= listing.size
      and any members in listing[place.wave - 1] { members.has(document) }
  })
    and (every at, groups in listing {
      every members in groups {
        is_group(members, places) and places[members[0]].wave == at + 1
      }
    })
    and every groups in listing { groups.all_distinct(members => members.first()) }
}

// Whether these are all of one group's documents, and no others.
pub spec fn is_group(members: [Size], places: [Place]) -> Bool {
  members.size > 0
    and members[0] < places.size
    and members == members_of(places, places[members[0]].group)
}

// Returns each wave's groups, in order. A group is one document, or a circle.
pub fn list(places: [Place]) -> List<List<List<Size>>> {
  proved require has_whole_groups(places)
  claim shows(result, places)

  var groups = Map<Size, List<Size>>()
  for document, place in places {
    invariant every group, members in groups {
      members.size > 0
        and members == range_list(0, document).filter(other => places[other].group == group)
    }

    invariant every other in 0..document { groups.has(places[other].group) }

    groups.get_or_insert(place.group, []).push(document)
  }

  prove every group, members in groups { members == members_of(places, group) and members.size > 0 }
  prove every group, members in groups {
    members[0] < places.size and places[members[0]].group == group
  }

  prove every _, members in groups { is_group(members, places) }
  prove every document, place in places {
    groups.has(place.group) and groups[place.group].has(document)
  }

  var by_wave = List<List<List<Size>>>()
  for _, members in groups {
    invariant every at, listed in by_wave {
      every each in listed {
        is_group(each, places)
          and places[each[0]].wave == at + 1
          and not _rest.has(places[each[0]].group)
      }
    }

    invariant every listed in by_wave { listed.all_distinct(each => each.first()) }
    invariant every place in places {
      _rest.has(place.group)
        or (place.wave <= by_wave.size and by_wave[place.wave - 1].has(groups[place.group]))
    }

    wave = places[members[0]].wave
    by_wave.grow_to(wave, [])
    by_wave[wave - 1].push(members)
  }

  by_wave
}
