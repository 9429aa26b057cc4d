// Finds the sections of a draft that may be lists of references, and the entries in each.
import ./citations { Citation }
import ./outline { Heading, Line }

pub type Kind = required | unsorted | background

// How likely a section's title makes it that the section is a list. A `sure` one can't well be the
// title of anything but required references. An `unlikely` one is a form's field or a change log's.
// Entries that are under no title that's known make a section whose title is `missing`.
pub type Title = sure | likely | unlikely | missing

pub data Section {
  kind: Kind,
  heading: Heading,
  indent: Size,
  title: Title,
  paragraphs: List<Paragraph> = [],
  entry_indent: Size = 0,
}

// A `note` is indented below an entry. What's `loose` may be prose, or an entry with no label.
pub type Role = entry | note | loose

// Only an entry's citation has a label.
pub data Paragraph { role: Role, indent: Size, citation: Citation, may_be_heading: Bool = false }

pub fn Paragraph.is_real_entry(self) -> Bool { @role == :entry and not @citation.is_sentence() }

// Whether it gives a title or a document's name, as a mention of its label wouldn't.
pub fn Paragraph.is_full_entry(self) -> Bool {
  @is_real_entry()
    and (citations.has_title(@citation.body) or citations.lists_a_name(@citation.body))
}

// What a section looks like, from the least like a list to the most.
pub type Look = prose | unclear | list

pub fn Section.look(self) -> Look {
  if @title == :sure or @has_real_entry() or @has_unlabeled_title() { return :list }
  if @paragraphs.any(each => each.role == :entry) { :prose } else { :unclear }
}

pub fn Section.has_real_entry(self) -> Bool { @paragraphs.any(each => each.is_real_entry()) }

pub fn Section.has_full_entry(self) -> Bool { @paragraphs.any(each => each.is_full_entry()) }

pub fn find(draft: Str) -> List<Section> {
  // Word processors put in spaces and hyphens that don't break.
  without_mentions(candidates(draft.replace("\u{a0}", " ").replace("\u{2011}", "-")))
}

// The body of a draft may have a title like a list's, and lines that begin with labels.
fn without_mentions(take found: List<Section>) -> List<Section> {
  listed = Listed(found)
  found.retain(section => not listed.is_only_mentioned_in(section))
  if found.any(section => section.is_likely_list()) {
    found.retain(section => section.kind != :unsorted or section.is_titled_like_list())
  }

  found
}

fn Paragraph.fullness(self) -> Int {
  if @is_full_entry() { 2 } else if @is_real_entry() { 1 } else { 0 }
}

// How full each label's best entry is, in the sections that are titled like lists.
type Listed { fullest: Map<Text, Int> }

fn Listed.new(found: [Section]) -> Listed {
  var fullest = Map<Text, Int>()
  for section in found {
    if not section.is_titled_like_list() { continue }
    for paragraph in section.paragraphs {
      edit fullness = fullest.get_or_insert(paragraph.citation.label, 0)
      fullness = max(fullness, paragraph.fullness())
    }
  }

  Listed { fullest }
}

fn Listed.fullness(self, paragraph: Paragraph) -> Int {
  @fullest.get(paragraph.citation.label) else 0
}

fn Listed.is_only_mentioned_in(self, section: Section) -> Bool {
  if not section.is_titled_like_list() { return not @lacks_entry_of(section) }
  if section.title == :sure or section.has_unlabeled_title() { return false }

  entries = section.paragraphs.filter(each => each.role == :entry)
  not entries.is_empty() and entries.all(entry => entry.fullness() < @fullness(entry))
}

// An example or a table may have brackets and quotes too, so an entry has to name a draft or an RFC
// unless it comes right after a title.
fn Listed.lacks_entry_of(self, section: Section) -> Bool {
  any at, each in section.paragraphs {
    is_new = each.is_full_entry() and @fullness(each) < each.fullness()
    if at == 0 and section.title != :missing {
      is_new or (each.role == :loose and citations.has_title(each.citation.body))
    } else {
      is_new and not each.citation.drafts_and_rfcs().is_empty()
    }
  }
}

fn Section.is_titled_like_list(self) -> Bool { @kind == :background or @title is :sure | :likely }

fn Section.has_unlabeled_title(self) -> Bool {
  @paragraphs.any(each => each.role == :loose and citations.has_title(each.citation.body))
}

fn Section.is_likely_list(self) -> Bool {
  @kind != :background and @is_titled_like_list() and @look() == :list
}

fn candidates(draft: Str) -> List<Section> {
  var found = List<Section>(), is_open = false
  var is_in_references = false  // no other heading has come since a list's
  var outer: Heading? = none    // the latest plain "References"
  for line in outline.content_lines(draft) {
    heading = line.as_heading()
    is_below_references = outer is some(above) and heading.is_below(above)
    is_in_entry = is_open and found[found.size - 1].is_in_entry(line, heading)
    kind = if is_in_entry { none } else { opened_kind(line, heading, is_below_references) }
    is_subsection = is_open and heading.is_below(found[found.size - 1].heading)
    is_in_list = is_in_references or (is_open and found[found.size - 1].title == :missing)

    // A subsection or a field is of its list's kind, unless its words say otherwise.
    is_part = is_subsection or (is_in_list and is_field(line, heading))
    if kind is some(opened) and not (is_part and opened == :unsorted) {
      if opened == :unsorted { outer = heading }
      words = title_words(heading)
      is_usual = is_usual_title(words) and (words.has(:list) or is_in_references)
      is_sure = opened == :required and (is_usual or is_below_references)
      title: Title = if is_sure { :sure } else { doubtful_title(line, heading) }
      found.push(Section { kind: opened, heading, indent: line.indent, title })
      is_open = true
      if words.has(:list) and title != :unlikely { is_in_references = true }
    } else if is_open {
      edit section = found[found.size - 1]
      if section.is_heading(line, heading) {
        is_open = is_subsection
        if not is_open { is_in_references = false }
      } else {
        section.add(line, heading)
      }
    } else if line.follows_gap and line.text.starts_with("[") {
      found.push(untitled_section(line, heading))
      is_open = true
    }
  }

  for edit section in found {
    section.cut_at_heading()
    section.set_remarks_apart()
  }

  found
}

fn doubtful_title(line: Line, heading: Heading) -> Title {
  is_change_log = heading.words.any(word => word.starts_with("change"))
  if is_change_log or is_field(line, heading) { :unlikely } else { :likely }
}

fn untitled_section(first: Line, as_heading: Heading) -> Section {
  heading = Heading { number: "", words: [] }
  var section = Section { kind: :unsorted, heading, indent: first.indent, title: :missing }
  section.add(first, as_heading)
  section
}

type TitleWord = list | required | background | filler | other

table meaning(word: Str) -> TitleWord {
  "references" or "reference"            => :list
  "normative" or "required"              => :required
  "informative" or "informational" or "nonnormative" => :background
  "background" or "further" or "reading" => :background
  "bibliography" or "uris"               => :background
  "and" or "additional" or "cited"       => :filler
  "other" or "suggested"                 => :filler
  else                                   => :other
}

fn title_words(heading: Heading) -> List<TitleWord> {
  var title = heading.words.join(" ")
  for negated in ["non normative", "not normative", "non required"] {
    title = title.replace(negated, "nonnormative")
  }

  title.words().map(word => meaning(word))
}

// "Other References" doesn't say which kind they are, and "Other Required" could be about anything.
fn is_usual_title(words: [TitleWord]) -> Bool {
  is_plain = words.has(:background) or (words.has(:required) and words.has(:list))
  not words.has(:other) and (is_plain or not words.has(:filler))
}

// The kind of list that the line is the heading of, if any.
fn opened_kind(line: Line, heading: Heading, is_below_references: Bool) -> Kind? {
  if line.is_in_contents() { return none }
  words = title_words(heading)

  // A line that isn't plainly a heading could be prose, so it has to have one of the usual titles.
  is_usual = is_usual_title(words)
  is_plain_heading = line.indent == 0 and not heading.number.is_empty()
  if not (is_plain_heading or (is_usual and (line.follows_gap or line.indent == 0))) { return none }
  if not (is_usual or is_below_references or words.has(:list)) { return none }

  match (words.has(:required), words.has(:background)) {
    (true, true) => :unsorted
    (true, false) => :required
    (false, true) => :background
    (false, false) => if is_usual and words.has(:list) { :unsorted } else { none }
  }
}

// Whether it's like "Reference:" in a registration form, or "reference" in a data model.
fn is_field(line: Line, heading: Heading) -> Bool {
  line.indent > 0
    and heading.number.is_empty()
    and (line.text.ends_with(":") or (heading.words is [word] and word != "references"))
}

// Whether it's one of the sections that usually come after the references, with no number.
fn is_closing(heading: Heading) -> Bool {
  match heading.words.map(word => word[..]) {
    ["acknowledgments" | "acknowledgements" | "contributors" | "author's" | "authors'", ..] => true
    ["index"] | ["change", "log" | "history"] => true
    else => false
  }
}

// An entry's last word may have a line to itself, and be one such as "Informational".
fn Section.is_in_entry(self, line: Line, heading: Heading) -> Bool {
  last = @paragraphs.last() else return false
  if last.role == :loose or title_words(heading).has(:list) { return false }

  is_indented = line.indent > @entry_indent
  if line.text.ends_with(".") and heading.number.is_empty() {
    return is_indented or last.goes_on_to(line)
  }

  line.begins_page and is_indented and not last.citation.is_finished()
}

// Whether the line is surely a heading, by its number or its words.
fn Section.is_heading(self, line: Line, heading: Heading) -> Bool {
  if line.indent > @indent or line.text.starts_with("[") { return false }
  if line.text.starts_with("Appendix ") and not heading.number.is_empty() { return true }
  if cites(line, heading) {
    return heading.is_next_after(@heading) and not citations.has_title(line.text)
  }

  (not heading.number.is_empty() and not heading.has_date())
    or is_closing(heading)
    or (line.indent < @entry_indent
      and title_words(heading).first() == :background
      and not @is_in_entry(line, heading))
}

// An entry may have a number in place of a label.
fn cites(line: Line, heading: Heading) -> Bool {
  text = line.text.trim_prefix(heading.number)
  citations.has_title(text) or citations.lists_a_name(text)
}

// In most drafts, a list is indented further than headings. But a line that stands out may also be
// a subheading, a remark or an odd page footer, so it's what follows that decides.
fn Section.may_be_heading(self, line: Line, heading: Heading) -> Bool {
  line.indent <= @indent
    and line.indent < max(@entry_indent, @paragraphs.first()?.indent else 0)
    and line.text.bytes.last() is not some('.' | ',' | ':')
    and not cites(line, heading)
}

// Ends the list at the first possible heading that no entry follows.
fn Section.cut_at_heading(edit self) {
  last_entry = @paragraphs.find_last_where(
    each => each.is_real_entry() or citations.has_title(each.citation.body)
  )
  start = if last_entry is some(at) { at + 1 } else { 0 }
  if @paragraphs[start..].find_where(each => each.may_be_heading) is some(at) {
    @paragraphs.truncate(start + at)
  }
}

// A draft that a remark names mustn't take the place of what its entry cites.
fn Section.set_remarks_apart(edit self) {
  for paragraph in replace(edit @paragraphs, []) {
    @paragraphs.push(paragraph)
    if paragraph.role == :entry
        and @paragraphs[@paragraphs.size - 1].citation.split_off_remark() is some(remark) {
      @begin(:note, paragraph.indent, "", remark)
    }
  }
}

// Less than this is more likely a slip than the indent of an entry's later lines.
const min_hanging_indent = 3

fn Section.add(edit self, line: Line, heading: Heading) {
  is_below_entry = @paragraphs.last() is some(last) and last.role != :loose

  // A bracket that's further in continues an entry, as with "[Online]".
  is_hanging = is_below_entry and line.indent - @entry_indent >= min_hanging_indent
  if (line.follows_gap or not is_hanging)
      and line.text.strip_prefix("[") is some(opened)
      and opened.cut(']') is (label, some(rest)) {
    @begin(:entry, line.indent, label.trim(), rest)
    @entry_indent = line.indent
  } else if @may_be_heading(line, heading) {
    @begin(:loose, line.indent, "", line.text)
    @paragraphs[@paragraphs.size - 1].may_be_heading = true
  } else if @paragraphs.last() is some(last) and last.goes_on_to(line) {
    @paragraphs[@paragraphs.size - 1].citation.add_line(line.text)
  } else {
    @begin(if is_hanging { :note } else { :loose }, line.indent, "", line.text)
  }
}

fn Section.begin(edit self, role: Role, indent: Size, label: Str, first_line: Str) {
  var citation = Citation { label, body: "" }
  citation.add_line(first_line)
  @paragraphs.push(Paragraph { role, indent, citation })
}

// Text that's added to an entry by mistake could take the place of the document that it cites.
fn Paragraph.goes_on_to(self, line: Line) -> Bool {
  if line.indent > @indent {
    return not line.follows_gap or not @citation.is_finished() or @citation.is_series()
  }

  not @citation.is_finished() and (not line.follows_gap or line.begins_page)
}
