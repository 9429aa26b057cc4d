// Finds the references that a draft requires, apart from its background reading.
import ./citations
import ./names { Name }
import ./sections { Paragraph, Section }

// `is_unsorted` is set if the draft has one list for both kinds, all of which counts as required.
// `is_partial` is set if a list seems to cite something that isn't among the names.
pub data Required { names: List<Name>, is_unsorted: Bool = false, is_partial: Bool = false }

// The draft seems to list references, but not in a form that can be read.
pub data Illegible {}

pub fn required_by(draft: Str) -> Required {
  found = sections.find(draft)
  index = index_entries(found)
  lists = required_lists(found, index)
  paragraphs = lists.flat_map(section => section.paragraphs)
  readings = paragraphs.map(paragraph => index.read(paragraph))
  is_partial = readings.any(reading => reading.is_partial)
  if is_partial and not paragraphs.any(each => each.role == :entry) { fail Illegible {} }

  cited = Set.of(readings.flat_map(reading => reading.names)).keys()
  is_unsorted = not cited.is_empty() and lists.any(section => section.kind == :unsorted)
  Required { names: cited, is_unsorted, is_partial }
}

// A section of the body may have a title like a list's. It mustn't add to the real list or hide it.
fn required_lists(found: [Section], index: Index) -> List<Section> {
  var lists =
    found.filter(section => section.kind != :background and not index.is_discussion(section))
  best = lists.map(section => Int(section.look())).max()
  lists.retain(section => Int(section.look()) == best)
  if lists.any(section => section.kind == :required and section.has_real_entry()) {
    lists.retain(section => section.kind == :required)
  }

  lists
}

// The labels and the documents that have an entry in any of a draft's lists.
type Index { labels: Set<Text>, names: Set<Name> }

fn index_entries(found: [Section]) -> Index {
  entries = found.flat_map(section => section.paragraphs.filter(each => each.is_real_entry()))
  Index {
    labels: Set.of(entries.map(entry => entry.citation.label)),
    names: Set.of(entries.flat_map(entry => entry.citation.documents())),
  }
}

// Whether it's prose, whose labels all have their entries elsewhere.
fn Index.is_discussion(self, section: Section) -> Bool {
  section.look() == :prose
    and section.paragraphs.all(each => each.role != :entry or @labels.has(each.citation.label))
}

type Reading { names: List<Name>, is_partial: Bool = false }

// What one paragraph of a required list adds. If prose mentions a document that has an entry, it's
// the entry that says whether that's required.
fn Index.read(self, paragraph: Paragraph) -> Reading {
  citation = paragraph.citation
  is_entry = match paragraph.role {
    :entry => not (citation.is_sentence() and @labels.has(citation.label))
    :note => citations.has_title(citation.body)
    :loose => false
  }

  if is_entry { return Reading { names: citation.documents() } }
  if paragraph.role == :note {
    return Reading { names: @unlisted(citation.drafts_and_rfcs()) }
  }

  mentions = citations.mentions_in(citation.body)
  Reading {
    names: @unlisted(mentions.names),
    is_partial: mentions.is_unclear or mentions.labels.any(label => not @labels.has(label)),
  }
}

fn Index.unlisted(self, mentioned: [Name]) -> List<Name> {
  mentioned.filter(name => not @names.has(name))
}
