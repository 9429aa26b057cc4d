// Finds the sections of a draft that may be lists of references, and the entries in each.
import ./citations { Citation }
import ./outline { Heading, Line }

pub type Kind = required | unsorted | background

pub data Section {
  kind: Kind,
  heading: Heading,
  indent: Size,
  has_sure_title: Bool,  // it can't well be the title of anything but a list
  entries: List<Citation> = [],
  entry_indent: Size = 0,
  has_stray_numbers: Bool = false,  // a date or an RFC's number, say, that's in no entry
  has_stray_title: Bool = false,
}

// What a section looks like, from the least like a list to the most.
pub type Look = prose | unclear | list

pub fn Section.look(self) -> Look {
  if @has_sure_title or @has_real_entry() or @has_stray_title { return :list }
  if @entries.is_empty() { :unclear } else { :prose }
}

pub fn Section.has_real_entry(self) -> Bool { @entries.any(entry => not entry.is_sentence()) }

pub fn find(draft: Str) -> List<Section> {
  var found = List<Section>(), is_open = false
  var outer: Heading? = none  // the latest plain "References"
  for line in outline.content_lines(draft) {
    heading = line.as_heading()
    is_below_references = outer is some(above) and heading.is_below(above)
    kind = opened_kind(line, heading, is_below_references)
    is_subsection = is_open and heading.is_below(found[found.size - 1].heading)

    // A subsection is of its section's kind, unless its heading says otherwise.
    if kind is some(opened) and not (is_subsection and opened == :unsorted) {
      if opened == :unsorted { outer = heading }
      words = title_words(heading)
      is_usual = not words.has(:other) and (words.has(:list) or is_open)
      has_sure_title = opened == :required and (is_usual or is_below_references)
      found.push(Section { kind: opened, heading, indent: line.indent, has_sure_title })
      is_open = true
    } else if is_open {
      edit section = found[found.size - 1]
      if section.is_heading(line, heading) { is_open = is_subsection } else { section.add(line) }
    }
  }

  found
}

type TitleWord = list | required | background | other

table meaning(word: Str) -> TitleWord {
  "references" or "reference"            => :list
  "normative" or "required"              => :required
  "informative" or "informational" or "nonnormative" => :background
  "background" or "further" or "reading" => :background
  "bibliography" or "uris"               => :background
  else                                   => :other
}

fn title_words(heading: Heading) -> List<TitleWord> {
  title = heading.words.join(" ").replace("non normative", "nonnormative")
  title.words().map(word => meaning(word))
}

// The kind of list that the line is the heading of, if any.
fn opened_kind(line: Line, heading: Heading, is_below_references: Bool) -> Kind? {
  if line.is_in_contents() { return none }
  words = title_words(heading)

  // A line that isn't plainly a heading could be prose, so it has to have one of the usual titles.
  is_usual = not words.has(:other)
  is_plain_heading = line.indent == 0 and not heading.number.is_empty()
  if not (is_plain_heading or (is_usual and (line.follows_gap or line.indent == 0))) { return none }
  if not (is_usual or is_below_references or words.has(:list)) { return none }

  match (words.has(:required), words.has(:background)) {
    (true, true) => :unsorted
    (true, false) => :required
    (false, true) => :background
    (false, false) => if is_usual and words.has(:list) { :unsorted } else { none }
  }
}

const closing_words: List<Text> = [
  "acknowledgments", "acknowledgements", "contributors", "author's", "authors'", "index",
]

// In most drafts, entries are indented further than headings. In the others, a heading is known by
// its number or its first word.
fn Section.is_heading(self, line: Line, heading: Heading) -> Bool {
  if line.indent > @indent or line.text.starts_with("[") { return false }
  is_date = heading.words.any(word => word.size == 4 and word.to_int() is not none)
  (not heading.number.is_empty() and not is_date)
    or line.indent < @entry_indent
    or (heading.words.first() is some(word) and closing_words.has(word))
}

fn Section.add(edit self, line: Line) {
  // A bracket that's further in continues an entry, as with "[Online]".
  may_begin_entry = @entries.is_empty() or line.follows_gap or line.indent <= @entry_indent
  if may_begin_entry
      and line.text.strip_prefix("[") is some(opened)
      and opened.cut(']') is (label, some(rest)) {
    @entries.push(Citation { label: label.trim(), body: "" })
    @entries[@entries.size - 1].add_line(rest)
    @entry_indent = line.indent
  } else if @entries.is_empty() {
    if line.text.bytes.any(c => c.is_digit()) { @has_stray_numbers = true }
    if citations.has_title(line.text) { @has_stray_title = true }
  } else {
    @entries[@entries.size - 1].add_line(line.text)
  }
}
