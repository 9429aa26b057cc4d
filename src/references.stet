// Finds the references that a draft requires, apart from its background reading.
import ./names { Name }
import ./sections { Section }

// `is_unsorted` is set if the draft has one list for both kinds, all of which counts as required.
pub data Required { names: List<Name>, is_unsorted: Bool = false }

// The draft seems to list references, but not in a form that can be read.
pub data Illegible {}

pub fn required_by(draft: Str) -> Required {
  lists = required_lists(sections.find(draft))
  entries = lists.flat_map(section => section.entries)
  if entries.is_empty() and lists.any(section => section.has_stray_numbers) { fail Illegible {} }

  found = Set.of(entries.flat_map(entry => entry.documents()))
  is_unsorted = lists.any(section => section.kind == :unsorted and not section.entries.is_empty())
  Required { names: found.keys(), is_unsorted }
}

// A section of the body may have a title like a list's. It mustn't add to the real list or hide it.
fn required_lists(found: [Section]) -> List<Section> {
  var lists = found.filter(section => section.kind != :background)
  best = lists.map(section => Int(section.look())).max()
  lists.retain(section => Int(section.look()) == best)
  if lists.any(section => section.kind == :required and section.has_real_entry()) {
    lists.retain(section => section.kind == :required)
  }

  lists
}
