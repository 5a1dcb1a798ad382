// Puts an audit's findings into words and tables.
import unicode { Align }
import ./audit { Audit, Finding }
import ./counting { Count }
import ./hint_blame { Blame, Cause }
import ./planning
import ./puzzle { Draft, Puzzle }
import ./verdicts

pub fn write(puzzle: Puzzle, audited: Audit, with_plans: Bool = false) -> Text {
  Audit { findings, left_out } = audited
  draft = puzzle.draft
  var introduction = "The true location, {puzzle.true_location}, survives every clue.\n"
    + "The guessing limit is {draft.limit.with_commas()}.\n"
  if draft.patch_side is some(side) {
    introduction.add("One search covers {side} m by {side} m.\n")
  }

  sections = [
    introduction,
    counts(draft, findings, left_out),
    stages(draft, findings),
    shortcuts(draft, findings),
    hints(draft, findings),
    if with_plans { plans(puzzle, findings) } else { "" },
  ]

  sections.filter(section => not section.is_empty()).join("\n")
}

fn section(title: Str, body: Str) -> Text {
  var text = "{title}\n"
  for line in body.lines() { text.add("  {line}\n") }
  text
}

fn names(draft: Draft, skipped: [Size]) -> Text {
  skipped.map(stage => draft.stages[stage]).join(" + ")
}

fn figure(count: Count) -> Text {
  match count {
    :exactly(number) => number.with_commas()
    :over(bound) => "over {bound.with_commas()}"
  }
}

fn figure_with_noun(count: Count, singular: Str, plural: Str) -> Text {
  "{figure(count)} {if count is :exactly(1) { singular } else { plural }}"
}

fn name_and_figures(columns: Size) -> List<Align> {
  List.filled_by(columns, column => if column == 0 { Align.left } else { Align.right })
}

fn counts(draft: Draft, findings: [Finding], left_out: Int) -> Text {
  has_patch = draft.patch_side is not none
  var heading: List<Text> = ["Skipped", "Locations"]
  if has_patch { heading.push("Searches") }

  alignments = name_and_figures(heading.size)
  var rows: List<List<Text>> = [heading]
  for finding in findings {
    var row: List<Text> = [names(draft, finding.skipped), figure(finding.locations)]
    if has_patch { row.push(figure(finding.guesses)) }
    if finding.shortcut is not none { row.push("shortcut") }
    rows.push(row)
  }

  var body = unicode.format_table(rows, alignments)
  if left_out > 0 {
    body.add("{left_out.with_noun("larger set is", "larger sets are")} left out.\n")
  }

  section("Locations that remain", body)
}

fn stages(draft: Draft, findings: [Finding]) -> Text {
  var lines = ""
  for finding in findings {
    [stage] = finding.skipped else continue
    locations = figure(finding.locations)
    bypass = verdicts.easiest_bypass(findings, stage)
    verdict: Text = match verdicts.verdict(
      finding.locations, finding.guesses, bypass, draft.limit,
    ) {
      :adds_nothing => "adds nothing: the other clues already leave one location"
      :skippable =>
        "is skippable, in at most {figure_with_noun(finding.guesses, "guess", "guesses")}"
      :can_be_swept => "can be swept: {locations} locations in "
        + figure_with_noun(finding.guesses, "search", "searches")
      :can_be_bypassed(way) => "can be bypassed: skipping {names(draft, way.skipped)} takes "
        + figure_with_noun(:exactly(way.guesses), "search", "searches")
      :needed => "is needed: skipping it leaves {locations} locations"
    }

    lines.add("{draft.stages[stage]} {verdict}.\n")
  }

  section("Stages", lines)
}

fn shortcuts(draft: Draft, findings: [Finding]) -> Text {
  var heading: List<Text> = ["Skipped", "Guesses"]
  for hint in 0..draft.hints.size { heading.push("Without hint {hint + 1}") }
  if draft.hints.size > 1 { heading.push("Without any") }

  alignments = name_and_figures(heading.size)
  var rows: List<List<Text>> = [heading + ["Opened by"]]
  for finding in findings {
    withdrawals = finding.shortcut else continue
    var row: List<Text> = [names(draft, finding.skipped), figure(finding.guesses)]
    row.extend(withdrawals.without_each.map(figure))
    if draft.hints.size > 1 { row.push(figure(withdrawals.without_any)) }
    row.push(describe(hint_blame.cause(withdrawals, draft.limit)))
    rows.push(row)
  }

  if rows.size == 1 { return section("Shortcuts", "There are none.") }

  section("Shortcuts", unicode.format_table(rows, alignments))
}

fn describe(cause: Cause) -> Text {
  match cause {
    :hints(blamed) => blamed.map(hint => "hint {hint + 1}").join(" with ")
    :overlapping_hints => "overlapping hints"
    :formulas => "the formula alone"
  }
}

fn hints(draft: Draft, findings: [Finding]) -> Text {
  if draft.hints.is_empty() { return "" }

  Blame { by_hint, overlaps } = hint_blame.blame(findings, draft.hints.size, draft.limit)
  var lines = ""
  for at, hint in draft.hints {
    opened = by_hint[at]
    verdict: Text = if opened == 0 {
      "withdrawing it alone closes no shortcut"
    } else {
      "gives away too much. Withdrawing it closes {opened.with_noun("shortcut", "shortcuts")}"
    }

    lines.add("{at + 1}. {hint.text}: {verdict}.\n")
  }

  if overlaps > 0 {
    lines.add(
      "The hints overlap: to close {overlaps.with_noun("shortcut", "shortcuts")}, "
        + "withdraw more than one.\n"
    )
  }

  section("Hints", lines)
}

fn plans(puzzle: Puzzle, findings: [Finding]) -> Text {
  var body = ""
  for finding in findings {
    if finding.shortcut is none { continue }

    var lines = ""
    for search in planning.plan(puzzle, finding.skipped) {
      mark = if search.places.has(puzzle.true_location) { ", with the cache" } else { "" }
      lines.add("{search.middle()}: {search.places.size.with_noun("location")}{mark}\n")
    }

    body.add(section(names(puzzle.draft, finding.skipped), lines))
  }

  section("Plans", if body.is_empty() { "There are none." } else { body })
}
