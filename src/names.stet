// The names of documents. Each has one spelling here, so that names can be compared.

// In lower case and with no revision, as in draft-ietf-quic-transport.
pub type DraftName = Text where is_draft_name(it), "isn't a draft's name"
pub type RfcNumber = Int where it >= 1

pub type Name =
  | draft(DraftName)
  | rfc(RfcNumber)
  | outside(Text)  // the title of a document that neither server has, such as an ISO standard

pub Name is Shown {
  fn text(self) -> Text {
    match self {
      :draft(name) => name
      :rfc(number) => "RFC {number}"
      :outside(title) => "\"{title}\""
    }
  }
}

// The key by which a report sorts names: drafts, then RFCs, then the rest.
pub fn Name.sort_key(self) -> (Int, Int, Text) {
  match self {
    :draft(name) => (0, 0, name)
    :rfc(number) => (1, number, "")
    :outside(title) => (2, 0, title)
  }
}

pub const name_characters = ascii_set_where(c => c is 'a'..='z' | '0'..='9' | '-' | '.' | '_' | '+')

fn is_draft_name(text: Str) -> Bool {
  rest = text.strip_prefix("draft-") else return false
  not rest.is_empty() and rest.bytes.all(c => name_characters.has(c))
}

// Reads a draft's name as people write it, perhaps with capitals, a revision and a file's
// extension.
pub fn parse_draft(text: Str) -> DraftName? {
  lower = text.lower_ascii()
  DraftName.of(without_revision(without_extension(lower)))
}

// Reads "RFC 793", "rfc0793" or "RFC-793".
pub fn parse_rfc(text: Str) -> RfcNumber? {
  lower = text.lower_ascii()
  digits = (try without_extension(lower).strip_prefix("rfc")).trim_prefix("-").trim_start()
  if not digits.bytes.all(c => c.is_digit()) { return none }
  RfcNumber.of(try digits.to_int())
}

pub fn is_revision(text: Str) -> Bool { text.size == 2 and text.bytes.all(c => c.is_digit()) }

fn without_extension(file: Str) -> Str {
  (stem, some("txt" | "html" | "xml" | "pdf")) = file.cut_last('.') else return file
  stem
}

fn without_revision(text: Str) -> Str {
  (name, some(last)) = text.cut_last('-') else return text
  if is_revision(last) or last == "latest" { name } else { text }
}
