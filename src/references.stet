// Finds the references that a draft requires, apart from its background reading.
import ./citations { Citation }
import ./names { Name }
import ./outline { Heading, Line }

// `is_unsorted` is set if the draft has one list for both kinds, all of which counts as required.
pub data Required { names: List<Name>, is_unsorted: Bool = false }

// The draft seems to list references, but not in a form that can be read.
pub data Illegible {}

pub fn required_by(draft: Str) -> Required {
  lists = required_lists(find_sections(draft))
  entries = lists.flat_map(section => section.entries)
  if entries.is_empty() and lists.any(section => section.has_stray_numbers) { fail Illegible {} }

  found = Set.of(entries.flat_map(entry => entry.documents()))
  is_unsorted = lists.any(section => section.kind == :unsorted and not section.entries.is_empty())
  Required { names: found.keys(), is_unsorted }
}

// A section of the body may have a title like a list's. It mustn't add to the real list or hide it.
fn required_lists(sections: [Section]) -> List<Section> {
  var lists = sections.filter(section => section.kind != :background)
  best = lists.map(section => Int(section.look())).max()
  lists.retain(section => Int(section.look()) == best)
  if lists.any(section => section.kind == :required and section.has_real_entry()) {
    lists.retain(section => section.kind == :required)
  }

  lists
}

type Kind = required | unsorted | background

type Section {
  kind: Kind,
  heading: Heading,
  indent: Size,
  has_sure_title: Bool,  // it can't well be the title of anything but a list
  entries: List<Citation> = [],
  entry_indent: Size = 0,
  has_stray_numbers: Bool = false,  // a date or an RFC's number, say, that's in no entry
  has_stray_title: Bool = false,
}

// What a section looks like, from the least like a list to the most.
type Look = prose | unclear | list

fn Section.look(self) -> Look {
  if @has_sure_title or @has_real_entry() or @has_stray_title { return :list }
  if @entries.is_empty() { :unclear } else { :prose }
}

fn Section.has_real_entry(self) -> Bool { @entries.any(entry => not entry.is_sentence()) }

fn find_sections(draft: Str) -> List<Section> {
  var sections = List<Section>(), is_open = false
  var outer: Heading? = none  // the latest plain "References"
  for line in outline.content_lines(draft) {
    heading = line.as_heading()
    is_below_references = outer is some(above) and heading.is_below(above)
    kind = opened_kind(line, heading, is_below_references)
    is_subsection = is_open and heading.is_below(sections[sections.size - 1].heading)

    // A subsection is of its section's kind, unless its heading says otherwise.
    if kind is some(opened) and not (is_subsection and opened == :unsorted) {
      if opened == :unsorted { outer = heading }
      words = title_words(heading)
      is_usual = not words.has(:other) and (words.has(:list) or is_open)
      has_sure_title = opened == :required and (is_usual or is_below_references)
      sections.push(Section { kind: opened, heading, indent: line.indent, has_sure_title })
      is_open = true
    } else if is_open {
      edit section = sections[sections.size - 1]
      if section.is_heading(line, heading) { is_open = is_subsection } else { section.add(line) }
    }
  }

  sections
}

type TitleWord = list | required | background | other

table meaning(word: Str) -> TitleWord {
  "references" or "reference"            => :list
  "normative" or "required"              => :required
  "informative" or "informational" or "nonnormative" => :background
  "background" or "further" or "reading" => :background
  "bibliography" or "uris"               => :background
  else                                   => :other
}

fn title_words(heading: Heading) -> List<TitleWord> {
  title = heading.words.join(" ").replace("non normative", "nonnormative")
  title.words().map(word => meaning(word))
}

// The kind of list that the line is the heading of, if any.
fn opened_kind(line: Line, heading: Heading, is_below_references: Bool) -> Kind? {
  if line.is_in_contents() { return none }
  words = title_words(heading)

  // A line that isn't plainly a heading could be prose, so it has to have one of the usual titles.
  is_usual = not words.has(:other)
  is_plain_heading = line.indent == 0 and not heading.number.is_empty()
  if not (is_plain_heading or (is_usual and (line.follows_gap or line.indent == 0))) { return none }
  if not (is_usual or is_below_references or words.has(:list)) { return none }

  match (words.has(:required), words.has(:background)) {
    (true, true) => :unsorted
    (true, false) => :required
    (false, true) => :background
    (false, false) => if is_usual and words.has(:list) { :unsorted } else { none }
  }
}

const closing_words: List<Text> = [
  "acknowledgments", "acknowledgements", "contributors", "author's", "authors'", "index",
]

// In most drafts, entries are indented further than headings. In the others, a heading is known by
// its number or its first word.
fn Section.is_heading(self, line: Line, heading: Heading) -> Bool {
  if line.indent > @indent or line.text.starts_with("[") { return false }
  is_date = heading.words.any(word => word.size == 4 and word.to_int() is not none)
  (not heading.number.is_empty() and not is_date)
    or line.indent < @entry_indent
    or (heading.words.first() is some(word) and closing_words.has(word))
}

fn Section.add(edit self, line: Line) {
  // A bracket that's further in continues an entry, as with "[Online]".
  may_begin_entry = @entries.is_empty() or line.follows_gap or line.indent <= @entry_indent
  if may_begin_entry
      and line.text.strip_prefix("[") is some(opened)
      and opened.cut(']') is (label, some(rest)) {
    @entries.push(Citation { label: label.trim(), body: "" })
    @entries[@entries.size - 1].add_line(rest)
    @entry_indent = line.indent
  } else if @entries.is_empty() {
    if line.text.bytes.any(c => c.is_digit()) { @has_stray_numbers = true }
    if citations.has_title(line.text) { @has_stray_title = true }
  } else {
    @entries[@entries.size - 1].add_line(line.text)
  }
}
