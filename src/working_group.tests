// A small working group for generated tests, and the report that its chair should get. This is
// worked out from README.md and NOTES.md, and uses none of the program's code.
import ./model { Number, document_count }

// What the servers say about a draft's name.
pub type Fate =
  | approved
  | active
  | expired
  | withdrawn
  | textless  // approved, but the server has no text for it
  | missing
  | replaced(Number)
  | published(is_on_server: Bool)  // draft n became RFC n + 1

// `required` has a pair for each citation, in which the first draft cites the second.
pub data WorkingGroup {
  fates: [Fate; document_count],
  required: List<(Number, Number)>,
  asked: List<Number>,
}

fn numbers() -> List<Number> { List.filled_by(document_count, at => Number(at)) }

// After this many replacements, a name has reached its document or is inside a loop.
fn WorkingGroup.now(self, start: Number) -> Number {
  var at = start, last_round = List<Number>()
  for step in 0..2 * document_count {
    if @fates[at] is :replaced(next) { at = next }
    if step >= document_count { last_round.push(at) }
  }

  last_round.sorted()[0]
}

fn WorkingGroup.has_text(self, at: Number) -> Bool {
  @fates[at] is :approved | :active | :expired | :withdrawn
}

fn WorkingGroup.name(self, at: Number) -> Text {
  if @fates[at] is :published(_) { "RFC {at + 1}" } else { "draft-d{at}" }
}

fn WorkingGroup.standing(self, at: Number) -> Text {
  match @fates[at] {
    :approved => "approved"
    :active => "in progress"
    :expired => "expired"
    :withdrawn => "withdrawn"
    :textless => "approved (the server has no text for it)"
    :missing | :published(_) => "unavailable (the server has no status for it)"
    :replaced(_) => "unavailable (its replacements go round in a loop)"
  }
}

fn WorkingGroup.listed(self, documents: [Number]) -> Text {
  documents.map(at => @name(at)).join(", ")
}

// `pending` is in the report's order. The other lists have an item for each draft's number.
pub type Outcome {
  group: WorkingGroup,
  gathered: List<Number>,
  pending: List<Number>,
  needs: List<List<Number>>,
  leads: List<List<Bool>>,
  waits_for: List<List<Number>>,
}

pub fn WorkingGroup.outcome(self) -> Outcome {
  citations = @required.filter(link => @has_text(link.0))
  var steps = copy citations
  for at in numbers() {
    if @fates[at] is :replaced(next) { steps.push((at, next)) }
  }

  reaches = model.closure(steps)
  gathered = numbers().filter(at => @asked.any(start => reaches[start][at]))
  pending = gathered
    .filter(at => @now(at) == at and @fates[at] != :published(true))
    .sorted_by(at => @fates[at] is :published(_))
  links = citations.map(link => (link.0, @now(link.1)))
  leads = model.closure(links)
  Outcome {
    group: self,
    gathered,
    pending,
    needs: numbers().map(a => pending.filter(b => b != a and links.has((a, b)))),
    leads,
    waits_for: numbers().map(a => {
      pending.filter(b => b != a and leads[a][b] and @fates[b] != :approved)
    }),
  }
}

pub fn Outcome.exit_code(self) -> Int {
  if @pending.all(at => @group.has_text(at)) { 0 } else { 1 }
}

fn Outcome.is_ready(self, at: Number) -> Bool {
  @group.fates[at] == :approved and @waits_for[at].is_empty()
}

fn Outcome.wave(self, at: Number) -> Int {
  earlier = @pending.filter(other => @leads[at][other] and not @leads[other][at])
  1 + (earlier.map(other => @wave(other)).max() else 0)
}

pub fn Outcome.verdicts(self) -> List<Text> {
  Set.of(@group.asked).keys().map(start => {
    at = @group.now(start)
    now = if @group.name(at) == "draft-d{start}" { "" } else { ", now {@group.name(at)}" }
    blockers = @group.listed(@waits_for[at])
    verdict = if not @pending.has(at) {
      "published"
    } else if @is_ready(at) {
      "ready, in wave {@wave(at)}"
    } else {
      @group.standing(at) + if blockers.is_empty() { "" } else { "; held up by {blockers}" }
    }

    "draft-d{start}{now}: {verdict}"
  })
}

pub fn Outcome.waves(self) -> List<Text> {
  var lines = List<Text>()
  for wave in 1..=document_count {
    members = @pending.filter(at => @wave(at) == wave)
    if not members.is_empty() { lines.push("Wave {wave}") }
    for at in members {
      circle = @pending.filter(other => @leads[at][other] and @leads[other][at])
      if circle.size == 1 {
        lines.push("  {@wave_line(at)}")
      } else if circle[0] == at {
        lines.push("  A circle of {circle.size}, to be published together:")
        lines.append(circle.map(member => "    {@wave_line(member)}"))
      }
    }
  }

  lines
}

fn Outcome.wave_line(self, at: Number) -> Text {
  var parts: List<Text> = [if @is_ready(at) { "ready" } else { @group.standing(at) }]
  count = @waits_for[at].size
  if count > 0 {
    parts.push("held up by {count.with_noun("blocker", "blockers")}")
  }

  if not @needs[at].is_empty() { parts.push("needs {@group.listed(@needs[at])}") }
  "{@group.name(at)}: {parts.join("; ")}"
}

pub fn Outcome.ranking(self) -> List<Text> {
  var rows = List<((Int, Int), Text)>()
  for blocker in @pending {
    held = @pending.filter(at => @waits_for[at].has(blocker))
    if held.is_empty() { continue }
    freed = held.filter(at => @waits_for[at].size == 1)
    counts = "frees {freed.size} of the {held.size} that it holds up"
    names = if freed.is_empty() { "" } else { ": {@group.listed(freed)}" }
    score = (Int(freed.size), Int(held.size))
    position = rows.count(row => row.0 >= score)
    rows.insert(position, (score, "{@group.name(blocker)} {counts}{names}"))
  }

  rows.map(row => row.1)
}

pub fn Outcome.renames(self) -> List<Text> {
  @gathered.filter_map(at => {
    now = @group.name(@group.now(at))
    if now == "draft-d{at}" { none } else { "draft-d{at} is now {now}" }
  })
}
