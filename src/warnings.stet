// What the chair should look at, whether or not it blocks anything.
import ./catalog { Current }

// `required` has the documents that `citing`, which isn't published yet, requires.
pub fn about(citing: Current, required: [Current]) -> List<Text> {
  // Without its text there's nothing to check, and the report already says why.
  if citing.document.problem is not none and required.is_empty() { return [] }

  about_draft(citing) + required.flat_map(cited => about_reference(citing, cited))
}

fn about_draft(draft: Current) -> List<Text> {
  var found = List<Text>()
  if draft.document.required.is_unsorted {
    found.push("{draft.name} doesn't sort its references, so all of them count as required")
  }

  if draft.document.required.names.is_empty() {
    found.push("{draft.name} has no required references that could be found")
  }

  if draft.document.level is none {
    found.push("{draft.name} has no known intended level, so its maturity isn't compared")
  }

  found
}

fn about_reference(citing: Current, cited: Current) -> List<Text> {
  var found = List<Text>()
  start = "{citing.name} requires {cited.name}, which"
  if cited.document.stage == :expired { found.push("{start} has expired") }
  if cited.document.stage == :withdrawn { found.push("{start} was withdrawn") }
  if citing.document.level is some(own)
      and cited.document.level is some(other)
      and other.is_too_low_for(own) {
    found.push("{start} is less mature: {other.title}, below {own.title}")
  }

  successors = cited.document.obsoleted_by.map(number => "RFC {number}")
  if not successors.is_empty() {
    found.push("{start} is obsoleted by {successors.join(", ")}")
  }

  found
}
