test "footers, headers and blank lines are left out" {
  page_break = each("\n\u{c}\n", "\n\u{c}", "\n\n", "\r\n\u{c}\r\n")
  text = "One\n\nAuthor   Expires May 2027   [Page 1]{page_break}Internet-Draft   A   2026\n\n  Two"
  expect content_lines(text).map(line => (line.indent, line.text)) == [(0, "One"), (2, "Two")]
}

test "a page without a header keeps its first line" {
  expect content_lines("Author [Page 1]\n\u{c}\n   Internet-Draft, draft-a-00.").size == 1
}

fn heading(text: Str) -> Heading { Line { indent: 0, text, follows_gap: true }.as_heading() }

test "a heading has a number and words" {
  expect heading("9.1.  Normative References")
    == Heading { number: "9.1", words: ["normative", "references"] }
  expect heading("Appendix A.  Changes").number == "A"
  expect heading("A.2 Changes").number == "A.2"
  expect heading(each("A. Author", "1997. More", "References", "9.")).number == ""
}

test "a heading is below those that its number begins with" {
  expect heading("9.1.1. A").is_below(heading("9.1. B"))
  expect not heading(each("9.10. A", "9.1. A", "A")).is_below(heading(each("9.1. B", "B")))
}
