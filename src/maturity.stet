// How mature a document is, or is meant to be.

// A document shouldn't require one whose `rank` is below the least that it `expects`. A best
// current practice has no ladder to climb, so anything may require one.
pub table Level         | title: Str              | rank: Int | expects: Int {
  internet_standard     | "Internet Standard"     | 3         | 3
  draft_standard        | "Draft Standard"        | 2         | 2
  proposed_standard     | "Proposed Standard"     | 1         | 1
  best_current_practice | "Best Current Practice" | 3         | 1
  informational         | "Informational"         | 0         | 0
  experimental          | "Experimental"          | 0         | 0
  historic              | "Historic"              | 0         | 0
  unknown               | "Unknown"               | 0         | 0
}

pub fn parse(title: Str) -> Level? {
  Level.all.first_where(level => level.title.equals_no_case_ascii(title))
}

pub fn Level.is_too_low_for(self, citing: Level) -> Bool { @rank < citing.expects }

test "a standard can't lean on a less mature document" {
  expect Level.proposed_standard.is_too_low_for(each(:internet_standard, :draft_standard))
  expect Level.draft_standard.is_too_low_for(:internet_standard)
  low: Level = each(:informational, :experimental, :historic, :unknown)
  expect low.is_too_low_for(each(:proposed_standard, :best_current_practice))
}

test "a peer, a best current practice or anything that a mere report cites is mature enough" {
  level = each(Level.all)
  expect not level.is_too_low_for(level)
  expect not Level.best_current_practice.is_too_low_for(level)
  expect not level.is_too_low_for(:informational)
  expect not Level.proposed_standard.is_too_low_for(:best_current_practice)
}

expect parse("PROPOSED STANDARD") == :proposed_standard and parse("Draft") is none
