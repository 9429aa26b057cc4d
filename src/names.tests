test "every spelling of a draft is one name" {
  spelling = each("draft-a-b", "draft-a-b-07", "Draft-A-B-00.TXT", "draft-a-b-latest.html")
  expect parse_draft(spelling) == "draft-a-b"
}

test "only two digits at the end are a revision" {
  expect parse_draft("draft-a-802-11-03") == "draft-a-802-11"
  expect parse_draft("draft-a-sha-256") == "draft-a-sha-256"
  expect parse_draft("draft-a-tls13") == "draft-a-tls13"
}

test "a draft's name can't change the path that it's fetched from" {
  expect parse_draft(each("", "draft-", "draft-01", "..", "draft-a/../b", "draft-a?b", "draft-é"))
    is none
}

test "every spelling of an RFC is one number" {
  expect parse_rfc(each("RFC 793", "rfc0793", "RFC-793", "rfc793.txt")) == 793
}

test "an RFC's number is a positive number that fits" {
  expect parse_rfc(each("RFC", "RFC 0", "RFCXXXX", "RFC +7", "793", "RFC 99999999999999999999"))
    is none
}
