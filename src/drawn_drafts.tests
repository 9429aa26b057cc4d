// Whole drafts for generated tests, each with the documents that it's meant to require.

type Number = Int where 1 <= it <= 9
pub type Style = rfc | rfc_by_label | draft | draft_by_label | draft_by_address | outside
pub data Cited { style: Style, number: Number }

// Background reading has numbers from 7001, and required references from 1001.
fn Cited.id(self, is_background: Bool) -> Int {
  @number + if is_background { 7000 } else { 1000 }
}

fn Cited.label(self, id: Int) -> Text {
  match @style {
    :rfc_by_label => "RFC{id}"
    :draft | :draft_by_label => "I-D.tide-n{id}"
    :rfc | :draft_by_address | :outside => "{@style.name.upper_ascii()}{id}"
  }
}

// The lines of its entry, after the label.
fn Cited.details(self, id: Int) -> List<Text> {
  title = "Author, A., \"Tides {id}, after RFC 99\","
  match @style {
    :rfc => ["{title} RFC", "{id}, May 2001."]
    :rfc_by_label | :draft_by_label => [title, "May 2026."]
    :draft => ["{title} Work in Progress,", "Internet-Draft, draft-", "tide-n{id}-03, 1 May 2026."]
    :draft_by_address => [title, "<https://drafts.example/", "draft-tide-n{id}-03>."]
    :outside => ["ISO, \"Tables {id}\",", "2004."]
  }
}

fn Cited.name(self, id: Int) -> Text {
  match @style {
    :rfc | :rfc_by_label => "RFC {id}"
    :draft | :draft_by_label | :draft_by_address => "draft-tide-n{id}"
    :outside => "\"Tables {id}\""
  }
}

// What a section of the body or of an appendix is called. None of them is a list.
pub table Topic | heading: Str {
  overview      | "#.  Overview"
  links         | "#.  References"
  language      | "#.  Normative Language"
  handling      | "#.  Handling of Normative References"
  changes       | "#.  Changes to Normative References"
  key_word      | "#.  Fields\n\n   REQUIRED"
  form          | "#.  IANA Considerations\n\n   Reference:"
  checklist     | "#.  Algorithms\n\n   Required:"
}

// What follows a label that begins a line outside the lists.
pub table Mention | rest: Str {
  sentence        | " was written in 2001, before draft-tide-n7000 and"
  alone           | ""
  pointer         | " Section 2"
}

pub type Lists = required_first | background_first | unsorted | background_only

// Text in a list that's no entry. It mentions only what has an entry in the other list, if
// anything.
pub type Prose =
  | remark
  | by_label
  | by_name
  | opening_label
  | note
  | at_margin
  | subheading
  | field
  | index

// An entry whose label isn't one that can be read.
pub table Damage | label: Str {
  bare           | ""
  numbered       | "3."
  bulleted       | "o"
  unclosed       | "[TIDES"
  braced         | "\{TIDES}"
}

pub data Damaged { after: u8, damage: Damage, cited: Cited, is_at_margin: Bool }

pub table Header | text: Str {
  usual          | "Internet-Draft   Tides   May 2026"
  narrow         | "Internet-Draft Tides May 2026"
  titled         | "Tides        May 2026"
  numbered       | "RFC XXXX        Tides        May 2026"
}

// The number beside each piece of prose says which entry it comes after.
pub data Draft {
  has_contents: Bool,
  body: [Topic?; 2],
  mention: Mention,
  lists: Lists,
  required: [Cited?; 4],
  background: [Cited; 2],
  prose: [(u8, Prose)?; 2],
  has_remarks: Bool,  // each required entry ends with a word on the background reading
  damaged: Damaged?,
  appendix: Topic?,
  page_breaks: [u8?; 2],
  header: Header,
}

// A damaged entry needs a required list to be in.
fn Draft.has_only_background(self) -> Bool { @lists == :background_only and @damaged is none }

// The names that the draft requires, as a report shows them.
pub fn Draft.expected(self) -> List<Text> {
  if @has_only_background() { return [] }
  Set.of(@required.filter_map(each => each).map(cited => cited.name(cited.id(false)))).keys()
}

fn entry(cited: Cited, is_background: Bool) -> Text {
  id = cited.id(is_background)
  "   [{cited.label(id)}]  {cited.details(id).join("\n              ")}"
}

// Its lines begin with labels, as happens when a sentence is wrapped.
fn Draft.discussion(self, topic: Topic, number: Str) -> Text {
  labels = @background.map(cited => cited.label(cited.id(true)))
  """
    {topic.heading.replace("#", number)}

       [{labels[0]}]{@mention.rest}
       [{labels[1]}].  RFC 7000 is only mentioned here.
    """
}

// The other list has an entry for `cited`.
fn prose_about(prose: Prose, cited: Cited, id: Int) -> Text {
  name = if cited.style == :outside { "that standard" } else { cited.name(id) }
  match prose {
    :remark =>
      "   The following documents are listed here for the reasons that are\n   given in Section 3."
    :by_label => "   For more, see [{cited.label(id)}]."
    :by_name => "   There is more in another list,\n   {name} above all."
    :opening_label => "   [{cited.label(id)}] is in the other list."
    :note => "              Compare this with {name}."
    :at_margin => "These are needed as well:"
    :subheading => "Standards of Other Bodies"
    :field => "   Reference:"
    :index => "Index of Drafts"
  }
}

fn insert_after(edit paragraphs: List<Text>, at: u8, paragraph: Str) {
  paragraphs.insert(Int(at) % (paragraphs.size + 1), paragraph)
}

fn Draft.references(self) -> List<Text> {
  var required = @required.filter_map(each => each).map(cited => entry(cited, false))
  if @has_remarks {
    for at, edit each in required {
      reading = @background[at % 2]
      each.add("\n{prose_about(:note, reading, reading.id(true))}")
    }
  }

  if required.is_empty() { required.push("   None.") }
  var background = @background.map(cited => entry(cited, true))
  for (at, prose) in @prose.filter_map(each => each) {
    reading = @background[Int(at) % 2]
    insert_after(edit required, at, prose_about(prose, reading, reading.id(true)))
    insert_after(edit background, at, prose_about(prose, reading, reading.id(true)))
  }

  if @damaged is some(Damaged { after, damage, cited, is_at_margin }) {
    start = (if is_at_margin { "" } else { "   " }) + "{damage.label} ".trim_start()
    insert_after(edit required, after, start + cited.details(2000 + cited.number).join("\n      "))
  }

  (first, second) = match @lists {
    :required_first => ("8.  References\n\n8.1.  Normative", "8.2.  Informative")
    :background_first => ("8.  References\n\n8.1.  Informative", "8.2.  Normative")
    :unsorted | :background_only => ("8.", "9.  Informative")
  }

  var one = required, two = background
  if @lists == :background_first { swap(edit one, edit two) }
  one.insert(0, "{first} References")
  two.insert(0, "{second} References")
  if @has_only_background() { two } else { one + two }
}

const contents = """
  Table of Contents

     8.  References  . . . . . . . . . . . . . . . . . . . . . . . . .   2
       8.1.  Normative References  . . . . . . . . . . . . . . . . . .   2
       8.2.  Informative References  . . . . . . . . . . . . . . . . .   3
     Author's Address  . . . . . . . . . . . . . . . . . . . . . . . .   4
  """

pub fn Draft.text(self) -> Text {
  var paragraphs: List<Text> = ["Internet-Draft", "   draft-tide-core-02"]
  if @has_contents { paragraphs.push(contents) }
  for at, topic in @body.filter_map(each => each) {
    paragraphs.push(@discussion(topic, "{at + 1}"))
  }

  paragraphs.append(@references())
  if @appendix is some(topic) {
    paragraphs.append(["Appendix A.  Notes", @discussion(topic, "A.1")])
  }

  paragraphs.append(["Author's Address", "   A. Author, 1200 Main Street"])
  page_break = "\nAuthor   Expires 2027   [Page 4]\n\u{c}\n{@header.text}\n"
  var lines = paragraphs.join("\n\n").lines().map(line => "{line}")
  for at in @page_breaks.filter_map(each => each) { lines.insert(Int(at) % lines.size, page_break) }
  lines.join("\n")
}
