// The report for the chair.
import printf
import ./catalog { Catalog }
import ./documents { Document, Stage }
import ./names { Name }
import ./plan { Plan }
import ./warnings

pub fn write(asked: [Name], known: Catalog, schedule: Plan) -> Text {
  sections = [
    section("Your drafts", Set.of(asked).keys().map(name => verdict(name, known, schedule))),
    section("Publication waves", wave_lines(schedule)),
    section("Blockers, by the drafts that each would free", blocker_lines(schedule)),
    section(
      "Warnings",
      schedule.pending.flat_map(each => warnings.about(each, known.required_by(each))),
    ),
    section("Renamed or published", moved_lines(known)),
  ]
  sections.filter(text => not text.is_empty()).join("\n")
}

// Titles and reasons come from the servers, so they mustn't be able to control the terminal.
fn section(title: Str, lines: [Text]) -> Text {
  if lines.is_empty() { return "" }
  "{title}\n" + lines.map(line => "  {printf.replace_control_chars(line)}\n").join("")
}

fn verdict(name: Name, known: Catalog, schedule: Plan) -> Text {
  current = known.current(name)
  subject = if current.name == name { "{name}" } else { "{name}, now {current.name}" }
  document = schedule.pending.find_where(each => each.name == current.name)
    else return "{subject}: published"
  if schedule.is_ready(document) {
    return "{subject}: ready, in wave {schedule.places[document].wave}"
  }

  blockers = schedule.holding_up(document)
  held = if blockers.is_empty() { "" } else { "; held up by {listed(schedule, blockers)}" }
  "{subject}: {standing(current.document)}{held}"
}

fn wave_lines(schedule: Plan) -> List<Text> {
  var lines = List<Text>()
  for at, groups in schedule.waves() {
    lines.push("Wave {at + 1}")
    for group in groups {
      indent = if group.size > 1 { "    " } else { "  " }
      if group.size > 1 {
        lines.push("  A circle of {group.size}, to be published together:")
      }

      for document in group { lines.push("{indent}{wave_line(schedule, document)}") }
    }
  }

  lines
}

fn wave_line(schedule: Plan, document: Size) -> Text {
  current = schedule.pending[document]
  var line = "{current.name}: "
  line.add(if schedule.is_ready(document) { "ready" } else { standing(current.document) })

  waits = schedule.tally.waits[document]
  if waits > 0 {
    line.add("; held up by {waits.with_noun("blocker", "blockers")}")
  }

  needed = schedule.needs.direct[document]
  if not needed.is_empty() { line.add("; needs {listed(schedule, needed)}") }
  line
}

fn blocker_lines(schedule: Plan) -> List<Text> {
  schedule.tally.ranking.filter(blocker => blocker.holds_up > 0).map(blocker => {
    current = schedule.pending[blocker.document]
    counts = "frees {blocker.frees.size} of the {blocker.holds_up} that it holds up"
    freed = if blocker.frees.is_empty() { "" } else { ": {listed(schedule, blocker.frees)}" }
    "{current.name} {counts}{freed}"
  })
}

fn moved_lines(known: Catalog) -> List<Text> {
  known.names().filter_map(name => {
    current = known.current(name).name
    if current == name { none } else { "{name} is now {current}" }
  })
}

fn listed(schedule: Plan, numbers: [Size]) -> Text {
  numbers.map(document => "{schedule.pending[document].name}").join(", ")
}

fn standing(document: Document) -> Text {
  stage = stage_words(document.stage)
  if document.problem is some(problem) { "{stage} ({problem})" } else { stage }
}

table stage_words(stage: Stage) -> Str {
  :active    => "in progress"
  :approved  => "approved"
  :expired   => "expired"
  :withdrawn => "withdrawn"
  :published => "published"
  :unknown   => "unavailable"
}
