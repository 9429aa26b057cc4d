// Finds the references that a draft requires, apart from its background reading.
import ./citations { Citation }
import ./names { Name }
import ./sections { Paragraph, Section }

// `is_unsorted` is set if the draft has one list for both kinds, all of which counts as required.
// `is_partial` is set if a list seems to cite something that isn't among the names.
pub data Required { names: List<Name>, is_unsorted: Bool = false, is_partial: Bool = false }

// The draft seems to list references, but not in a form that can be read.
pub data Illegible {}

pub fn required_by(draft: Str) -> Required { required_in(sections.find(draft)) }

fn required_in(found: [Section]) -> Required {
  // No entry under a heading for required references is lost, whatever else the draft has.
  claim if succeeds {
    every section in found {
      every paragraph in section.paragraphs {
        if section.kind == :required and paragraph.is_real_entry() {
          every name in paragraph.citation.documents() { result.names.has(name) }
        }
      }
    }
  }

  // Nor is a full entry in any other list that isn't background reading.
  claim if succeeds {
    every section in found {
      every paragraph in section.paragraphs {
        if section.kind != :background and paragraph.is_full_entry() {
          every name in paragraph.citation.documents() { result.names.has(name) }
        }
      }
    }
  }

  // Nothing is required for being in the background reading.
  claim if succeeds {
    every name in result.names {
      any section in found {
        section.kind != :background
          and any paragraph in section.paragraphs { is_named_in(paragraph.citation, name) }
      }
    }
  }

  index = index_entries(found)
  lists = required_lists(found)
  paragraphs = paragraphs_of(lists)
  prove every section in found {
    every paragraph in section.paragraphs {
      if section.kind == :required and paragraph.is_real_entry() { paragraphs.has(paragraph) }
    }
  } by {
    prove section.has_real_entry()
    prove lists.has(section)
  }

  prove every section in found {
    every paragraph in section.paragraphs {
      if section.kind != :background and paragraph.is_full_entry() { paragraphs.has(paragraph) }
    }
  } by {
    prove section.has_full_entry()
    prove lists.has(section)
  }

  reading = index.read_all(paragraphs)
  if reading.is_partial and not paragraphs.any(each => each.role == :entry) { fail Illegible {} }

  is_unsorted = not reading.names.is_empty() and lists.any(section => section.kind == :unsorted)
  Required { names: reading.names, is_unsorted, is_partial: reading.is_partial }
}

fn paragraphs_of(lists: [Section]) -> List<Paragraph> {
  claim every section in lists {
    every paragraph in section.paragraphs { result.has(paragraph) }
  }

  claim every paragraph in result { lists.any(section => section.paragraphs.has(paragraph)) }

  lists.flat_map(section => section.paragraphs)
}

spec fn is_named_in(citation: Citation, name: Name) -> Bool {
  citation.documents().has(name)
    or citation.drafts_and_rfcs().has(name)
    or citations.mentions_in(citation.body).names.has(name)
}

// A section of the body may have a title like a list's. It mustn't add to the real list or hide it.
fn required_lists(found: [Section]) -> List<Section> {
  claim every section in result { found.has(section) and section.kind != :background }
  claim every section in found {
    if section.kind == :required and section.has_real_entry() { result.has(section) }
  }

  claim every section in found {
    if section.kind != :background and section.has_full_entry() { result.has(section) }
  }

  var lists = found.filter(section => section.kind != :background)
  best = lists.map(section => Int(section.look())).max()
  lists.retain(section => Int(section.look()) == best)
  if lists.any(section => section.title == :sure and section.has_real_entry()) {
    lists.retain(section => section.kind == :required or section.has_full_entry())
  }

  lists
}

// The labels and the documents that have an entry in any of a draft's lists.
type Index { labels: Set<Text>, names: Set<Name> }

fn index_entries(found: [Section]) -> Index {
  entries = found.flat_map(section => section.paragraphs.filter(each => each.is_real_entry()))
  Index {
    labels: Set.of(entries.map(entry => entry.citation.label)),
    names: Set.of(entries.flat_map(entry => entry.citation.documents())),
  }
}

type Reading { names: List<Name>, is_partial: Bool = false }

fn Index.read_all(self, paragraphs: [Paragraph]) -> Reading {
  claim every paragraph in paragraphs {
    if paragraph.is_real_entry() {
      every name in paragraph.citation.documents() { result.names.has(name) }
    }
  }

  claim every name in result.names {
    any paragraph in paragraphs { is_named_in(paragraph.citation, name) }
  }

  var cited = Set<Name>(), is_partial = false
  for at, paragraph in paragraphs {
    invariant every done in paragraphs[..at] {
      if done.is_real_entry() {
        every name in done.citation.documents() { cited.has(name) }
      }
    }

    invariant every name in cited {
      any done in paragraphs { is_named_in(done.citation, name) }
    }

    reading = @read(paragraph)
    cited.extend(reading.names)
    if reading.is_partial { is_partial = true }
  }

  Reading { names: cited.keys(), is_partial }
}

// What one paragraph of a required list adds. If prose mentions a document that has an entry, it's
// the entry that says whether that's required.
fn Index.read(self, paragraph: Paragraph) -> Reading {
  claim if paragraph.is_real_entry() { result.names == paragraph.citation.documents() }
  claim every name in result.names { is_named_in(paragraph.citation, name) }

  citation = paragraph.citation
  is_entry = match paragraph.role {
    :entry => not (citation.is_sentence() and @labels.has(citation.label))
    :note => citations.has_title(citation.body)
    :loose => false
  }

  if is_entry { return Reading { names: citation.documents() } }

  mentions = citations.mentions_in(citation.body)
  lacks_entry = mentions.labels.any(label => not @labels.has(label))
  if paragraph.role == :note {
    return Reading { names: @unlisted(citation.drafts_and_rfcs()), is_partial: lacks_entry }
  }

  Reading { names: @unlisted(mentions.names), is_partial: mentions.is_unclear or lacks_entry }
}

fn Index.unlisted(self, mentioned: [Name]) -> List<Name> {
  mentioned.filter(name => not @names.has(name))
}
