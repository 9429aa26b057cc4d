import ./documents { Document, Record, Stage }
import ./references { Required }

fn named(letter: Str) -> Name { :draft("draft-{letter}") }

fn draft(stage: Stage, required: Str) -> Record {
  :document(Document {
    stage,
    required: Required { names: required.words().map(word => named(word)) },
  })
}

// The plan for draft-a, in a world of drafts with these letters. Any other can't be fetched.
fn plan_in(world: [(Str, Record)]) -> Plan {
  Plan(catalog.gather([named("a")], batch => batch.map(name => {
    world.first_where(each => named(each.0) == name)?.1
      else :document(documents.unavailable("gone"))
  })))
}

fn Plan.letters(self) -> Text {
  @pending.map(each => "{each.name}".replace("draft-", "")).join(" ")
}

test "a draft that's cited by its old and new names counts once, and can close a circle" {
  plan = plan_in([
    ("a", draft(:approved, "b c")),
    ("b", :moved(named("c"))),
    ("c", draft(:expired, "b d")),
    ("d", :moved(named("a"))),
  ])
  expect plan.letters() == "a c" and plan.needs.direct == [[1], [0]]
  expect plan.waves() == [[[0, 1]]]
  expect plan.tally.ranking == [blockers.Blocker { document: 1, frees: [0], holds_up: 1 }]
}

test "what's published is out of the way" {
  plan =
    plan_in([("a", draft(:approved, "b")), ("b", :moved(named("c"))), ("c", draft(:published, ""))])
  expect plan.letters() == "a" and plan.is_ready(0)
}

test "what can't be fetched holds up all that leads to it" {
  plan = plan_in([
    ("a", draft(:approved, "b d")),
    ("b", draft(:approved, "c")),
    ("d", draft(:approved, "")),
  ])
  expect plan.waves() == [[[2], [3]], [[1]], [[0]]]
  expect plan.holding_up(0) == [2]
  expect [0, 1, 2, 3].filter(document => plan.is_ready(document)) == [3]
}

test "only an approved draft is finished" {
  plan =
    plan_in([("a", draft(:approved, "b")), ("b", draft(each(:active, :expired, :withdrawn), ""))])
  expect not plan.is_ready(each(0, 1))
}
