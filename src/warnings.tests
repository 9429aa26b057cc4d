import ./documents { Document }
import ./references { Required }

fn draft_a() -> Current {
  required = Required { names: [:rfc(7)] }
  Current {
    name: :draft("draft-a"),
    document: Document { stage: :active, level: :proposed_standard, required },
  }
}

fn when_it_requires(take document: Document) -> List<Text> {
  about(draft_a(), [Current { name: :draft("draft-b"), document }])
}

test "a sound reference has no warning" {
  expect when_it_requires(Document { stage: :active, level: :proposed_standard }).is_empty()
}

test "a reference may be both expired and less mature, even if its text is gone" {
  expect when_it_requires(Document { stage: :expired, level: :experimental, problem: "no text" })
    == [
      "draft-a requires draft-b, which has expired",
      "draft-a requires draft-b, which is less mature: Experimental, below Proposed Standard",
    ]
}

test "what's legible of a list is still checked" {
  var draft = draft_a()
  draft.document.problem = "part of its list can't be read"
  cited = Current { name: :draft("draft-b"), document: Document { stage: :expired } }
  expect about(draft, [cited]) == ["draft-a requires draft-b, which has expired"]
}

test "a reference may be withdrawn or obsolete" {
  expect when_it_requires(Document { stage: :withdrawn })
    == ["draft-a requires draft-b, which was withdrawn"]
  expect when_it_requires(Document { stage: :published, obsoleted_by: [8, 9] })
    == ["draft-a requires draft-b, which is obsoleted by RFC 8, RFC 9"]
}

test "the chair is told what couldn't be checked" {
  var draft = draft_a()
  draft.document.required.is_unsorted = true
  expect about(draft, [])
    == ["draft-a doesn't sort its references, so all of them count as required"]

  draft.document = Document { stage: :active }
  expect about(draft, []) == [
    "draft-a has no required references that could be found",
    "draft-a has no known intended level, so its maturity isn't compared",
  ]

  draft.document = documents.unavailable("gone")
  expect about(draft, []).is_empty()
}
