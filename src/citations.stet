// Works out which documents one entry in a list of references stands for.
import ./names { DraftName, Name, RfcNumber }
import ./outline

// In `[RFC2119] Bradner, S., "Key words", RFC 2119.`, the label is RFC2119 and the body is the
// rest.
pub data Citation { label: Text, body: Text }

// Adds the entry's next line.
pub fn Citation.add_line(edit self, line: Str) {
  if not (@body.is_empty() or is_in_word(@body)) { @body.push(' ') }
  @body.add(line.words().list().join(" ").replace("“", "\"").replace("”", "\""))
}

// A name or an address that's wrapped breaks after a hyphen or a slash. A dash is a word by itself.
fn is_in_word(text: Str) -> Bool {
  (text.ends_with("-") or text.ends_with("/"))
    and not [" -", " --", " /"].any(dash => text.ends_with(dash))
}

// An entry for a BCP or an STD may stand for several documents.
pub fn Citation.documents(self) -> List<Name> {
  // No entry is dropped for being hard to read.
  claim not result.is_empty()

  found = @drafts_and_rfcs()
  if found.is_empty() { [:outside(@title())] } else { found }
}

// Whether it ends with a full stop that isn't an author's initial.
pub fn Citation.is_finished(self) -> Bool {
  // It's asked for each line, so it only looks at the end.
  end = @body.last_bytes(3).bytes
  end.ends_with(".") and not (end is [' ', initial, _] and initial.is_letter())
}

// Takes off a closing remark that names a document, as in `ISO, "Dates", 2004. See draft-a.`
pub fn Citation.split_off_remark(edit self) -> Text? {
  var start = @body.size
  for at in reverse 1..@body.size {
    if not (@body[at] is 'A'..='Z' and could_end_entry(@body[..at])) { continue }
    if is_part_of_entry(@body[at..start]) { break }
    start = at
  }

  remark = Citation { label: "", body: @body[start..] }
  is_cited = @body[..start].has('"') or lists_a_name(@body[..start])
  if not is_cited or remark.drafts_and_rfcs().is_empty() { return none }
  @body.truncate(start - 1)
  remark.body
}

// An entry ends with a title, an address or a year.
fn could_end_entry(text: Str) -> Bool {
  if text.ends_with("> ") { return true }
  rest = text.strip_suffix(". ") else return false
  rest.ends_with("\"") or rest.ends_with(">") or outline.is_year(rest.last_bytes(4))
}

fn is_part_of_entry(sentence: Str) -> Bool {
  has_title(sentence)
    or sentence.count("\"") % 2 == 1
    or lists_a_name(sentence)
    or ["Work", "Internet", "IETF", "Available", "URL"].any(word => sentence.starts_with(word))
}

// The entry for a BCP or an STD has a paragraph for each of its RFCs.
pub fn Citation.is_series(self) -> Bool { @label.starts_with("BCP") or @label.starts_with("STD") }

// Whether the text has a title in quotes after its authors, as nearly every entry does.
pub fn has_title(text: Str) -> Bool { text.contains(", \"") or text.contains(", “") }

// Whether it's a sentence that happens to have a label at the start of a line, as in "[RFC793]
// defines TCP".
pub fn Citation.is_sentence(self) -> Bool {
  word = @body.words().first() else return false
  if word[0] is ',' | '.' | ';' | ')' { return true }

  // An author's name may begin with a small letter too.
  word[0] is 'a'..='z' and not (word.contains("://") or has_title(@body) or lists_a_name(@body))
}

// Whether an RFC or a draft comes first in the text or after a comma, as it does in an entry.
pub fn lists_a_name(text: Str) -> Bool {
  text.split(',').any(field => {
    words = words_of(field)
    not leading_rfcs(words).is_empty() or names.parse_draft(words.first() else "") is not none
  })
}

// The body is trusted before the label, since authors keep a label when they update its entry.
pub fn Citation.drafts_and_rfcs(self) -> List<Name> {
  quoted = split_off_quotes(@body)
  details = split_off_spans(quoted.rest, '<', '>')
  fields = details.rest.split(',').list()
  enclosed =
    (quoted.spans + details.spans).filter_map(span => Name.draft(try names.parse_draft(span)))
  in_body = fields.flat_map(field => named_in_field(field)) + enclosed
  if not in_body.is_empty() { return Set.of(in_body).keys() }
  if named_by_label(@label) is some(name) { return [name] }

  bare = details.rest.words().filter(word => word.contains("://"))
  addresses = details.spans + bare.map(word => "{word.trim_end_chars(closing_punctuation)}")
  addresses.filter_map(address => named_by_address(address))
}

const closing_punctuation = ascii_set(".,;)")

// Labels such as [1] differ from draft to draft, so an outside document goes by its title.
fn Citation.title(self) -> Text {
  if split_off_quotes(@body).spans.first() is some(title) and not title.is_blank() {
    return title.trim().trim_suffix(",")
  }

  if @body.is_empty() { @label } else { @body }
}

type Split { spans: List<Text>, rest: Text }

// Takes out what's between each `open` and its `close`, and leaves a comma in its place.
fn split_off_spans(text: Str, open: Ascii, close: Ascii) -> Split {
  var split = Split { spans: [], rest: "" }, left = text
  while left.cut(open) is (before, some(opened)) and opened.cut(close) is (span, some(after)) {
    split.spans.push(span)
    split.rest.add("{before},")
    left = after
  }

  split.rest.add(left)
  split
}

// The same for quotes. Inside a title, one that begins a word opens a quotation of its own.
fn split_off_quotes(text: Str) -> Split {
  var split = Split { spans: [], rest: "" }, depth = 0, done = 0, opened = 0
  for at, byte in text.bytes {
    if byte != '"' { continue }
    if depth == 0 { opened = at }
    depth += if depth == 0 or begins_word(text, at) { 1 } else { -1 }
    if depth == 0 {
      split.spans.push(text[opened + 1..at])
      split.rest.add("{text[done..opened]},")
      done = at + 1
    }
  }

  split.rest.add(text[done..])
  split
}

fn begins_word(text: Str, quote: Size) -> Bool {
  text.get(quote - 1) is some(' ' | '(')
    and text.get(quote + 1) is some(next)
    and (next.is_letter() or next.is_digit())
}

const word_separators = ascii_set(" ();:")

// What a sentence refers to. `is_unclear` is set if it has a title or a number besides, which may
// be all that's legible of another reference.
pub data Mentions { names: List<Name> = [], labels: List<Text> = [], is_unclear: Bool = false }

pub fn mentions_in(sentence: Str) -> Mentions {
  labels = split_off_spans(sentence, '[', ']')
  addresses = split_off_spans(labels.rest, '<', '>')
  var found = Mentions {
    names: addresses.spans.filter_map(address => named_by_address(address)),
    labels: labels.spans,
    is_unclear: has_title(sentence) or labels.rest.has('['),
  }

  var previous = ""
  for word in words_of(addresses.rest.replace(",", " ")) {
    is_number = word.bytes.any(c => c.is_digit()) and previous[..] is not ("section" | "appendix")
    if named_by_word(word) is some(name) {
      found.names.push(name)
    } else if names.parse_rfc("{previous} {word}") is some(number) {
      found.names.push(:rfc(number))
    } else if is_number or word.contains("draft-") {
      found.is_unclear = true
    }

    previous = word.lower_ascii()
  }

  found
}

// An RFC has to lead its field, since one that's further in is a remark, as in "obsoletes RFC 822".
fn named_in_field(field: Str) -> List<Name> {
  abbreviated = field.replace("Request for Comments", "RFC")
  words = words_of(abbreviated)
  drafts = words.filter_map(word => Name.draft(try names.parse_draft(word)))
  leading_rfcs(words).map(number => Name.rfc(number)) + drafts
}

fn words_of(field: Str) -> List<Str> {
  field.split_in(word_separators)
    .map(word => word.trim_end_chars("."))
    .filter(word => not word.is_empty())
}

// Reads "RFC 793", and also "IETF RFC 793" or "STD 13 RFC 1034 and RFC 1035".
fn leading_rfcs(words: [Str]) -> List<RfcNumber> {
  var found = List<RfcNumber>(), left = words
  while left is [first, ..] {
    word = first.lower_ascii()
    if left.size > 1 and names.parse_rfc("{first} {left[1]}") is some(number) {
      found.push(number)
      left = left[2..]
    } else if names.parse_rfc(first) is some(number) {
      found.push(number)
      left = left[1..]
    } else if left.size > 1 and word[..] is "bcp" | "std" | "fyi" and left[1].to_int() is not none {
      left = left[2..]
    } else if word[..] is "ietf" | "internet" or (word == "and" and not found.is_empty()) {
      left = left[1..]
    } else {
      break
    }
  }

  found
}

fn named_by_label(label: Str) -> Name? {
  lower = label.lower_ascii()
  rest = lower.strip_prefix("i-d.") else return named_by_word(label)

  // Such a label has no revision, so digits at its end are part of the name.
  :draft(try DraftName.of("draft-{rest.trim_prefix("draft-")}"))
}

fn named_by_address(address: Str) -> Name? {
  unwrapped = address.replace(" ", "")
  named_by_word(try unwrapped.cut('#').0.trim_end_chars("/").split('/').last())
}

fn named_by_word(word: Str) -> Name? {
  if names.parse_rfc(word) is some(number) { return :rfc(number) }
  :draft(try names.parse_draft(word))
}
