// The layout of a draft's plain text: its pages, and the lines that could be headings.

// A line that `begins_page` follows a gap, which may be in the middle of a paragraph.
pub data Line { indent: Size, text: Str, follows_gap: Bool, begins_page: Bool = false }

// Returns the lines that aren't blank, without the footers and headers of the pages.
pub fn content_lines(draft: Str) -> List<Line> {
  var lines = List<Line>(), follows_gap = true, is_top_of_page = false, begins_page = false
  for raw in draft.lines() {
    if raw.has('\u{c}') { is_top_of_page = true }
    if is_top_of_page { begins_page = true }
    line = raw.trim_start_chars("\u{c}")
    text = line.trim()
    if text.is_empty() {
      follows_gap = true
    } else if is_footer(text) {
      is_top_of_page = true
    } else {
      if not (is_top_of_page and is_header(line)) {
        indent = line.size - line.trim_start().size
        lines.push(Line { indent, text, follows_gap, begins_page })
        follows_gap = false
        begins_page = false
      }

      is_top_of_page = false
    }
  }

  lines
}

fn is_footer(text: Str) -> Bool {
  (_, some(page)) = text.cut_last_text("[Page ") else return false
  (page.strip_suffix("]") else return false).trim().to_int() is not none
}

// A header has columns, or is just "Internet-Draft", a title and a date, unlike the rest of a
// citation that's carried over from the page before.
fn is_header(line: Str) -> Bool {
  lower = line.trim_start().lower_ascii()
  has_usual_start = lower.starts_with("internet") or lower.starts_with("draft")
  if has_usual_start and lower.contains("  ") { return true }

  is_dated = line.words().last() is some(word) and is_year(word)
  is_at_margin = not (line.starts_with(" ") or line.starts_with("["))
  is_dated and is_at_margin and (line.contains("   ") or (has_usual_start and not line.has(',')))
}

pub fn is_year(word: Str) -> Bool { word.size == 4 and word.bytes.all(c => c.is_digit()) }

// `number` is like "9.1" or "A", or is empty. `words` are the title's, in lower case.
pub data Heading { number: Text, words: List<Text> }

const title_separators = ascii_set(" \t:()-/,")

// Reads the line as a heading. Whether it is one depends on what's around it.
pub fn Line.as_heading(self) -> Heading {
  parts = @text.trim_prefix("Appendix ").words_n(2)
  is_appendix = @text.starts_with("Appendix ")
  (number, title) = if parts is [first, rest] and (is_appendix or is_section_number(first)) {
    (first.trim_suffix("."), rest)
  } else {
    ("", without_odd_number(@text))
  }

  words = title.trim_suffix(".").split_in(title_separators).filter(word => not word.is_empty())
  Heading { number, words: words.map(word => word.lower_ascii()) }
}

// "9", "9.1." and "A.1" are numbers. "A." is more often an author's initial, and "1997." a year.
fn is_section_number(word: Str) -> Bool {
  parts = word.trim_suffix(".").split('.').list()
  has_letter = parts.size > 1 and parts[0].size == 1 and parts[0][0] is 'A'..='Z'
  numbers = if has_letter { parts[1..] } else { parts[..] }
  numbers.all(part => 1 <= part.size <= 2 and part.bytes.all(c => c.is_digit()))
}

const decimal_characters = ascii_set("0123456789.")
const roman_characters = ascii_set("IVX")

// "Annex B", "B.", "IX." and "9)" may number a heading, but are too often something else to end a
// list by themselves.
fn without_odd_number(text: Str) -> Str {
  if text.words_n(3) is ["Section" | "Annex", _, title] { return title }
  if text.words_n(2) is [first, title]
      and (first.strip_suffix(".") else first.strip_suffix(")")) is some(mark)
      and (is_section_number(mark)
        or mark.size == 1
        or mark.bytes.all(c => roman_characters.has(c))) {
    return title
  }

  // In "9.1.References", the space is missing.
  end = text.skip(0, decimal_characters)
  if text[..end].ends_with(".") and is_section_number(text[..end]) { text[end..] } else { text }
}

// "12 May 1981" reads as a heading, but is the end of an entry.
pub fn Heading.has_date(self) -> Bool {
  any at, word in @words { is_year(word) and (at == 0 or @words[at - 1] != "rfc") }
}

// Whether it's the next main section after the one that `other` is in, as 10 is after 9.1.
pub fn Heading.is_next_after(self, other: Heading) -> Bool {
  @number.to_int() is some(number) and other.number.cut('.').0.to_int() == number - 1
}

pub fn Heading.is_below(self, other: Heading) -> Bool { @number.starts_with("{other.number}.") }

// A line in a table of contents ends with a page number.
pub fn Line.is_in_contents(self) -> Bool {
  @text.bytes.last() is some(last)
    and last.is_digit()
    and (@text.contains("..") or @text.contains(". ."))
}

const page_number_characters = ascii_set("0123456789. ")

// Whether it's a title such as "Authors' Addresses", here or in the table of contents.
pub fn Line.names_addresses(self) -> Bool {
  if not @text.lower_ascii().contains("address") { return false }

  title = Line { ..self, text: @text.trim_end_chars(page_number_characters) }
  title.as_heading().words is [whose, "address" | "addresses"]
    and (whose.starts_with("author") or whose.starts_with("editor"))
}
