import ./drawn_drafts { Draft }

fn listed(draft: Str) -> Text { required_by(draft).names.map(name => "{name}").join(", ") }

const paginated = """
  Table of Contents

     1.  Introduction  . . . . . . . . . . . . . . . . . . . . . . . .   2
     2.  References  . . . . . . . . . . . . . . . . . . . . . . . . .   2
       2.1.  Normative References  . . . . . . . . . . . . . . . . . .   2
       2.2.  Informative References  . . . . . . . . . . . . . . . . .   3

  1.  Introduction

     [RFC1000] is only mentioned here.

  2.  References

  2.1.  Normative References

     [I-D.ietf-a]
                Author, A., "A", Work in Progress, Internet-Draft, draft-

  Author                     Expires 9 July 2027                  [Page 2]
  \u{c}
  Internet-Draft                     B                        January 2027

                ietf-renamed-03, 1 May 2026.

     [IEEE]     IEEE, "Floating-Point Arithmetic", 2019,
                [Online].

     [RFC2119]  Bradner, S., "Key words", BCP 14, RFC 2119, March 1997.

  2.2.  Informative References

     [RFC3000]  Author, A., "Reading", RFC 3000, May 2001.

  Appendix A.  Changes

     1.  Sorted the normative references

     [RFC4000] was dropped.
  """

test "the required references are found, across a page break" {
  expect listed(paginated.replace("\n", each("\n", "\r\n")))
    == `draft-ietf-renamed, "Floating-Point Arithmetic", RFC 2119`
  expect not required_by(paginated).is_unsorted
}

test "a list may have subsections, and ends at any other heading" {
  ending = each("9.2.  Other", "10.  IANA", "Appendix A.  More", "Authors' Addresses", "Change Log")
  draft = "9.1.  Normative References\n   [RFC1]\n9.1.1.  More\n   [RFC2]\n{ending}\n   [RFC3]"
  expect listed(draft) == "RFC 1, RFC 2"
}

test "a line at the margin doesn't cut a list short" {
  line = each(
    "These too:",
    "Other Bodies",
    "A [Page 1]\n\u{c}\nTides        May 2026",
    "A [Page 1]\n\u{c}\nInternet-Draft Tides May 2026",
  )
  draft = "9.  Normative References\n   [1] A, \"A\", RFC 1.\n{line}\n   [2] B, \"B\", draft-b."
  expect required_by(draft) == Required { names: [:rfc(1), :draft("draft-b")] }
}

test "a word or a subheading in a list doesn't lose the entries after it" {
  rest = each(
    "\n         Informational.\n\n   [I-D.b] B, \"B\".",
    "\n   Reference:\n\n   [I-D.b] B, \"B\".",
    "\nIndex of drafts:\n\n   [I-D.b] B, \"B\".",
    "\nOther Bodies\n\n   [I-D.b]",
  )
  expect listed("9.  Normative References\n   [RFC1] A, \"A\".\n{rest}") == "RFC 1, draft-b"
}

test "whatever else stands between two entries, both are required" {
  heading = each("9.  References", "9.  Normative References")
  (first, between) = each(
    (`[RFC1] A, "A",`, "\nInformational."),
    (`[RFC1] A, "A",`, "\nBackground reading."),
    (`[RFC1] A, "A".`, "\n\n       Required."),
    (`[RFC1] A, "A".`, "\n\n       Informational."),
    (`[RFC1] A, "A".`, "\n\n   reference"),
    (`[RFC1] A, "A".`, "\n\nIndex Formats"),
    ("[RFC1]", "\n\nOther Bodies"),
  )
  indent = each("", "   ")
  second = each("[I-D.b]", `[I-D.b] B, "B".`, "[2] draft-b")
  found = required_by("{heading}\n\n{indent}{first}{between}\n\n{indent}{second}")
  expect found.names == [:rfc(1), :draft("draft-b")]
}

test "a label with no entry isn't passed over for being in a note" {
  note = "         This needs [I-D.b]."
  expect required_by("9.  Normative References\n   [RFC1] A, \"A\".\n\n{note}").is_partial
}

test "a numbered entry isn't taken for the next heading" {
  entry = each(`1. A, "A", RFC 791.`, "1. draft-a", "1. Postel, IP, RFC 791")
  expect required_by("9.  Normative References\n{entry}") fails Illegible {}
}

test "a heading that names an RFC ends a list" {
  ending = each(
    "10.  Changes since RFC 7525",
    "10.  RFC 7525 and After",
    "10.  Changes in 2026",
    "Appendix A.  Changes in 2026",
    "Appendix A.  draft-b",
  )
  expect required_by("9.  Normative References\n   None.\n{ending}\n   [I-D.a] is new.")
    == Required { names: [] }
}

test "a word of an entry that begins a page isn't a heading" {
  page_break = "\n\nA [Page 1]\n\u{c}\nInternet-Draft   A   2026\n\n"
  entries = "   [RFC1] A, \"A\",{page_break}          WORD.\n\n   [I-D.b] B, \"B\"."
  expect listed("9.  Normative References\n{entries.replace("WORD", "Informational")}")
    == "RFC 1, draft-b"
  expect listed("9.  Informative References\n{entries.replace("WORD", "Required")}") == ""
}

test "entries may be flush with their heading" {
  draft = """
    Normative References:
    These are needed.
    [1] A, "A", RFC
    791,
    12 May 1981.
    [2] B, "B",
    RFC 792.
    Acknowledgments
    [3] C, "C", RFC 793.
    """
  expect listed(draft) == "RFC 791, RFC 792"
}

test "a list that isn't sorted is all required" {
  heading = each("7.  References", "7.  Normative and Informative References")
  expect required_by("{heading}\n\n   [RFC1]\n\n7.1.  URIs\n\n   [1] https://a.example")
    == Required { names: [:rfc(1)], is_unsorted: true }
}

test "a section of the body that's called References isn't a list" {
  expect listed("2.  References\n   [RFC1] has links.\n9.  Normative References\n   [RFC2]")
    == "RFC 2"
}

test "a plain heading inside the background reading is background too" {
  expect listed("9.  Informative References\n9.1.  References\n   [RFC1]") == ""
}

test "below References, a heading needn't repeat that word" {
  draft = """
    3.  Normative Language
       [RFC1] has the key words.
    9.  References
    9.1.  Informative Documents
       [RFC2]
    9.2.  Normative Documents
       [RFC3]
    9.2.1.  Non-IETF Documents
       [RFC4]
    """
  expect listed(draft) == "RFC 3, RFC 4"
}

test "a heading in a change log doesn't hide the list" {
  expect listed("9.  References\n   [RFC1]\nA.1.  Changes to Normative References\n   None.")
    == "RFC 1"
}

test "a section about references neither adds to the list nor hides it" {
  title = each("A.1.  Changes to Normative References", "A.1.  References", "\n   REQUIRED")
  notes = "Appendix A.  Notes\n{title}\n   [I-D.b] was dropped."
  heading = each("9.  References", "9.  Normative References")
  expect listed("{heading}\n   [I-D.a]\n{notes}") == "draft-a"
  expect listed("{heading}\n   None.\n{notes}") == ""
}

test "a section that only discusses the background reading is no list, even if there's no other" {
  draft = """
    8.  References
       [I-D.a] is in the other list.
    9.  Informative References
       [I-D.a] A, "A", 2026.
    A.1.  Handling of Normative References
       [I-D.a] was written before draft-b.
    """
  expect required_by(draft) == Required { names: [] }
}

test "a form's field or a change log doesn't make background reading block" {
  mention = each(
    "   Reference:\n      [I-D.b]",
    "   Reference:\n      [RFCXXXX]",
    "   Required:\n      [I-D.b] Section 2",
    "5.1.  Changes to Normative References\n   [I-D.b] Now informative.\n   [I-D.c] Removed.",
  )
  expect listed("5.  Notes\n\n{mention}\n\n9.  Informative References\n   [I-D.b] B, \"B\".") == ""
}

test "no other section hides a plain list of references" {
  other = each(
    "\n   Required:\n      [RFC1] Section 3",
    "A.1.  Changes to Normative References\n   [RFC1] Added.",
    "A.1.  Normative References\n   [RFC1] A, \"A\".",
  )
  list = "9.  References\n   [RFC1] A, \"A\".\n   [I-D.b] B, \"B\"."
  expect listed("{list}\nAppendix A.  Notes\n{other}") == "RFC 1, draft-b"
}

test "a list with an unusual title still counts" {
  entry = each(`[X] van Dijk, P., "A", RFC 2.`, "[X] van Dijk, A, RFC 2.", "[RFC2]")
  expect listed("8.  Normative References\n   [RFC1]\n9.  More Normative References\n   {entry}")
    == "RFC 1, RFC 2"
}

test "a list isn't lost for how its heading is written" {
  heading = each(
    "A.  Normative References",
    "9.1.Normative References",
    "9.  Normative\u{a0}References",
    "9.  Nomative References",
    "9.  Cited References",
  )
  expect listed("1.  Introduction\n\n{heading}\n\n   [I-D.a] A, \"A\".") == "draft-a"
}

test "background reading isn't required for how its heading is written" {
  heading = each(
    "B.  Informative References",
    "Other Informative References",
    "Additional Reading",
    "9.2.  Non-Required References",
  )
  draft = "9.1.  Normative References\n\n   [RFC1]\n\n{heading}\n\n   [I-D.b] B, \"B\"."
  expect listed(draft) == "RFC 1"
}

test "a list that's only partly legible says so" {
  other = each(
    `1. B, "B", RFC 2.`,
    `ISO, "Dates".`,
    "ISO 8601 is needed too.",
    "[I-D.a-very-long-\n   name] is wrapped.",
    "So is [I-D.b], which has no entry.",
  )
  entry = `[I-D.a] A, "A", 2026.`
  list = each("{other}\n\n   {entry}", "{entry}\n\n   {other}", "{entry}\n   {other}")
  found = required_by("9.  Normative References\n\n   {list}")
  expect found.is_partial and found.names.has(:draft("draft-a"))
}

test "a legible list doesn't make up for one that isn't" {
  draft = "8.  Normative References\n   [RFC1]\n9.  Normative References\n   1. draft-b"
  expect required_by(draft).is_partial
}

test "prose doesn't take the place of the entry above it" {
  prose = each("\n   See draft-b.", "\n\n   See draft-b.", "\n\n         See draft-b.")
  draft = "8.  Normative References\n   [ISO] ISO, \"Dates\", 2004.{prose}\n"
  expect listed(draft) == `"Dates", draft-b`
  expect listed("{draft}9.  Informative References\n   [I-D.b]") == `"Dates"`
}

test "a remark at the end of an entry is prose too" {
  ending = each("2004.  It's", "2004.\n      It's", "<https://iso.example>\n\n      It's")
  name = each("draft-b", "<https://drafts.example/draft-b>", "https://drafts.example/draft-b")
  draft = "8.  Normative References\n   [ISO] ISO, \"Dates\", {ending} profiled in {name}.\n"
  expect listed(draft) == `"Dates", draft-b`
  expect listed("{draft}9.  Informative References\n   [I-D.b]") == `"Dates"`
}

test "an entry's own draft isn't taken for a remark" {
  body = each(
    `A, "A". Work in Progress draft-b.`,
    `A, "A", May 2026. Internet-Draft draft-b.`,
    `A, "A", 2026. Expired, draft-b.`,
    `A, "A", 2026. URL: <https://drafts.example/draft-b>.`,
    `A, 2026. A Guide draft-b.`,
    `A, "Tides 2004. A Guide" draft-b.`,
  )
  expect listed("8.  Normative References\n   [1] {body}") == "draft-b"
}

test "a document that's only named in a list's prose is required" {
  prose = each("Only draft-b is needed.", "It needs <https://drafts.example/draft-b-01>.")
  expect required_by("9.  Normative References\n   {prose}")
    == Required { names: [:draft("draft-b")] }
}

test "an entry that's a little out of line is still an entry" {
  expect listed("9.  Normative References\n   [I-D.a]\n    [I-D.b]") == "draft-a, draft-b"
}

test "an entry may have a paragraph for each of several RFCs" {
  (label, start) = each(
    ("BCP14", "Best Current Practice 14, <https://rfcs.example/bcp14>."),
    ("KEYS", "Best Current Practice 14.  This BCP comprises the following:"),
  )
  draft = """
    9.  Normative References

       [{label}]  {start}

                Bradner, S., "Key words", BCP 14, RFC 2119,
                March 1997.

                Leiba, B., "Ambiguity", BCP 14, RFC 8174, May 2017.
    """
  expect required_by(draft) == Required { names: [:rfc(2119), :rfc(8174)] }
}

test "an entry that's flush may go on after an initial, or on the next page" {
  rest = each("\n", "\n\nA [Page 1]\n\u{c}\nInternet-Draft   A   2026\n\n")
  expect required_by("Normative References\n[1] Postel, J.{rest}\"IP\", RFC 791.")
    == Required { names: [:rfc(791)] }
}

test "a draft may require nothing" {
  draft = each("", "1.  Introduction\n   [RFC1]", "9.  Normative References\n\n   None.")
  expect required_by(draft) == Required { names: [] }
}

test "a list that can't be read isn't taken for an empty one" {
  expect required_by("9.  Normative References\n\n   1. A, \"A\", RFC 791.") fails Illegible {}
}

table RequiredTitle | text: Str {
  normative         | "Normative References"
  capitals          | "NORMATIVE REFERENCES"
  required          | "Required References"
  bracketed         | "References (Normative)"
  cited             | "Normative References Cited"
  unbreakable       | "Normative\u{a0}References"
}

table BackgroundTitle | text: Str {
  informative         | "Informative References"
  informational       | "Informational References"
  non_normative       | "Non-Normative References"
  reading             | "Background Reading"
  other               | "Other Informative References"
  suggested           | "Suggested Further Reading"
  negated             | "Informative References (Not Normative)"
}

// What comes before the titles of two sections.
table Numbering | first: Str    | second: Str {
  indented      | "   "         | "   "
  decimal       | "8.1.  "      | "8.2.  "
  unspaced      | "8.1."        | "8.2."
  bracketed     | "1)  "        | "2)  "
  lettered      | "A.  "        | "B.  "
  roman         | "IX.  "       | "X.  "
  annex         | "Annex A.  "  | "Annex B.  "
  section       | "Section 9: " | "Section 10: "
}

type Number = Int where 1 <= it <= 20

test "background reading is never required, wherever a page breaks" (
  required: List<Number>,
  background: List<Number>,
  titles: (RequiredTitle, BackgroundTitle),
  numbering: Numbering,
  is_background_first: Bool,
  break_after: u8,
) {
  var sections = [(titles.0.text, required), (titles.1.text, background)]
  if is_background_first { sections.reverse() }

  var lines: List<Text> = ["8.  References", ""]
  for at, (title, numbers) in sections {
    lines.append(["{if at == 0 { numbering.first } else { numbering.second }}{title}", ""])
    for number in numbers {
      lines.append(["   [X]  Author, A., \"About RFC 99\", RFC", "        {number}, 2001.", ""])
    }
  }

  page_break = "\nAuthor   Expires 2027   [Page 4]\n\u{c}\nInternet-Draft   A   May 2026\n"
  lines.insert(Int(break_after) % lines.size, page_break)
  expect required_by(lines.join("\n")).names == Set.of(required).keys().map(n => Name.rfc(n))
}

test "a draft's only list is found, whatever it's called" (draft: Draft, letters: [u8; 12]) {
  title = letters.map(letter => "{Char('a' + letter % 26)}").join("")
  plain = Draft { ..draft, lists: :unsorted, body: [none, none], appendix: none, damaged: none }
  cites_series = plain.expected().any(name => not name.starts_with("\""))
  found = required_by(plain.text().replace("\n8. References", "\n8. {title}"))
  if cites_series { expect found.names.map(name => "{name}") == plain.expected() }
}

test "a whole draft requires just what's in its list, whatever the rest of it mentions" (
  draft: Draft,
) {
  whole = Draft { ..draft, damaged: none }
  found = required_by(whole.text())
  expect found.names.map(name => "{name}") == whole.expected() and not found.is_partial
}

test "an entry that can't be read is never passed over, and hides no other" (
  draft: Draft,
  damaged: drawn_drafts.Damaged,
) {
  flawed = Draft { ..draft, damaged }
  found = required_by(flawed.text()) catch Illegible(_) {
    expect flawed.expected().is_empty()
    return
  }

  expect found.is_partial
  expect found.names.map(name => "{name}").filter(name => not name.contains("200"))
    == flawed.expected()
}

test "a damaged draft doesn't crash the reader" (at: u16, length: u8, inserted: Text) {
  start = Int(at) % paginated.size
  end = min(start + length, paginated.size)
  _ = required_by("{paginated[..start]}{inserted}{paginated[end..]}") catch Illegible(_) { return }
}
