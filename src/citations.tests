// The documents that an entry with this label and these lines stands for.
fn cited(label: Str, lines: [Str]) -> Text {
  var citation = Citation { label, body: "" }
  for line in lines { citation.add_line(line) }
  citation.documents().map(name => "{name}").join(" + ")
}

test "an RFC is found by its number, in old and new styles" {
  body = each(
    `Postel, J., "TCP", STD 7, RFC 793, DOI 10.17487/RFC0793, September 1981.`,
    `Postel, J., "TCP," RFC-793, 1981.`,
    `Postel, J., “TCP”, RFC 793 (September 1981)`,
    `Postel, J., "TCP", RFC793 September 1981`,
    `Postel, J., "The "TCP" protocol", RFC 793.`,
  )
  expect cited("1", [body]) == "RFC 793"
}

test "a document that's named in a title or a remark isn't cited" {
  expect cited("1", [`Leiba, B., "Case, RFC 2119, and draft-a-b", RFC 8174, updates RFC 2119.`])
    == "RFC 8174"
}

test "a name may be wrapped" {
  expect cited("A", [`"A", Work in Progress, Internet-Draft, draft-`, "ietf-a-", "b-03, May 2026."])
    == "draft-ietf-a-b"
  expect cited("A", [`"A", RFC`, "9000, May 2021."]) == "RFC 9000"
  expect cited("A", [`"A", draft-a-b-03.txt (work in`, "progress), May 2016."]) == "draft-a-b"
}

test "a BCP stands for each of its RFCs" {
  lines: [Str] = [
    "Best Current Practice 14, <https://rfcs.example/info/bcp14>.",
    `Bradner, S., "Key words", BCP 14, RFC 2119, March 1997.`,
    `Leiba, B., "Ambiguity", BCP 14, RFC 8174, May 2017.`,
  ]
  expect cited("BCP14", lines) == "RFC 2119 + RFC 8174"
}

test "an RFC doesn't hide a draft that's cited beside it" {
  expect cited("A", [`"A", RFC 793; draft-a-b-03.`]) == "RFC 793 + draft-a-b"
}

test "the body counts first, then the label, and then an address" {
  expect cited("I-D.a-b", [`"A", RFC 9000, <https://x.example/rfc1>.`]) == "RFC 9000"
  expect cited("I-D.a-802-11", [`"A", <https://x.example/rfc1>.`]) == "draft-a-802-11"
  expect cited("RFC0793", []) == "RFC 793"
  expect cited("A", [`"A", <https://x.example/doc/draft-a-`, "b-01/#top>."]) == "draft-a-b"
}

test "a draft or an RFC isn't missed for what's around its name" {
  body = each("IETF RFC 2119, 1997.", "BCP 14 RFC 2119.", "https://x.example/rfc2119.txt.")
  expect cited("1", [`B, "Key words",`, body]) == "RFC 2119"
  expect cited("1", [`"DNS", RFC 1034 and RFC 1035.`]) == "RFC 1034 + RFC 1035"
  expect cited("RFC793", [`"TCP", <draft-a-01.txt>.`]) == "draft-a"
  expect cited("RFC793", [`"TCP", Work in Progress -`, "draft-a-01."]) == "draft-a"
}

test "a title may have quotes in it, or be wrapped at a dash" {
  expect cited("A", [`W3C, "Use of "RFC 822" Dates", 2004.`]) == `"Use of "RFC 822" Dates"`
  expect cited("A", [`ISO, "Codes -`, `Dates", 2004.`]) == `"Codes - Dates"`
  expect cited("RFC793", [`A, "TCP, draft-a-01, "work in progress".`]) == "draft-a"
}

test "any other entry is an outside document" {
  expect cited("U", [`Unicode, "The Unicode`, `Standard", 2024.`]) == `"The Unicode Standard"`
  expect cited("ISO", ["ISO 8601,   see also RFC 3339"]) == `"ISO 8601, see also RFC 3339"`
  expect cited("RFCXXXX", []) == `"RFCXXXX"`
}

table Title | text: Str {
  plain     | "Tide Tables"
  dashed    | "Codes - Tides -- Part 2 / Real-Time"
  naming    | "Tides, RFC 99, and draft-z-01"
  quoting   | `The "RFC 99" and "draft-z" Formats`
  ending    | `Notes on ("Tides"), "RFC 99"`
}

// What follows an entry's title. It stands for an outside document if it `names` none.
table Details | text: Str                                        | names: Str {
  series      | "BCP 7, RFC 793, DOI 10.17487/RFC0793"           | "RFC 793"
  run_on      | "STD 7 RFC 793"                                  | "RFC 793"
  publisher   | "IETF RFC 793 (September 1981)"                  | "RFC 793"
  spelled_out | "Request for Comments: 793"                      | "RFC 793"
  pair        | "RFC 793 and RFC 794"                            | "RFC 793 + RFC 794"
  draft       | "Work in Progress, Internet-Draft, draft-a-b-03" | "draft-a-b"
  dashed      | "Work in Progress - draft-a-b-03"                | "draft-a-b"
  angled      | "<draft-a-b-03.txt>"                             | "draft-a-b"
  quoted      | `"draft-a-b-03"`                                 | "draft-a-b"
  address     | "<https://x.example/doc/draft-a-b/>"             | "draft-a-b"
  bare        | "https://x.example/doc/draft-a-b-03.txt"         | "draft-a-b"
  standard    | "ISO 8601, see also RFC 99"                      | ""
}

// A line may end at any space, or after a hyphen or a slash inside a word.
fn wrapped(text: Str, width: Int) -> List<Text> {
  var lines: List<Text> = [""]
  for at, byte in text.bytes {
    edit line = lines[lines.size - 1]
    line.push_char(Char(byte))
    is_in_word = byte is '-' | '/' and text.get(at + 1) is some(next) and next.is_letter()
    if line.size >= width and (byte == ' ' or is_in_word) { lines.push("") }
  }

  lines
}

test "an entry stands for the same documents, whatever its title and wherever it's wrapped" {
  (title, details) = (each(Title.all), each(Details.all))
  lines = wrapped("Author, A., \"{title.text}\", {details.text}, 2004.", each(1, 9, 20, 30, 200))
  expect cited("1", lines.map(line => line[..]))
    == if details.names.is_empty() { "\"{title.text}\"" } else { details.names }
}

test "any text can be read" (label: Text, line: Text) { expect cited(label, [line]) != "" }
