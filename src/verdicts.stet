// Says of each stage whether solvers need it, given the audit's findings.
import ./audit {
  Finding, every_hint, is_asked_for, is_shortcut, is_true_of, marked_rows_are_the_shortcuts,
  shortcut_is_under_ceiling,
}
import ./clues { is_possible }
import ./coordinates { Location }
import ./counting { Count, counts_agree, guesses_agree, is_at_most }
import ./hint_blame { is_closed_by }
import ./puzzle { GuessLimit, Puzzle }

part verdicts_proofs

// A shortcut that skips a stage, perhaps among others.
pub data Bypass { skipped: List<Size>, guesses: Size }

pub type Verdict = adds_nothing | skippable | can_be_swept | can_be_bypassed(Bypass) | needed

// The counts are for skipping the stage alone.
pub fn verdict(locations: Count, guesses: Count, bypass: Bypass?, limit: GuessLimit) -> Verdict {
  spec is_easy_alone = is_at_most(locations, limit) or is_at_most(guesses, limit)

  claim (result is :adds_nothing | :skippable) == is_at_most(locations, limit)
  claim (result is :adds_nothing | :skippable | :can_be_swept) == is_easy_alone
  claim (result is :needed) == (not is_easy_alone and bypass is none)
  claim (result is :adds_nothing) == (locations is :exactly(1))
  claim if result is :can_be_bypassed(named) { bypass == named }

  if locations is :exactly(1) { return :adds_nothing }
  if locations.is_within(limit) { return :skippable }
  if guesses.is_within(limit) { return :can_be_swept }
  if bypass is some(way) { :can_be_bypassed(way) } else { :needed }
}

pub fn easiest_bypass(findings: [Finding], stage: Size) -> Bypass? {
  claim (result is none) == every finding in findings { not bypasses(finding, stage) }
  claim if result is some(bypass) { is_easiest(bypass, findings, stage) }

  var easiest: Bypass? = none
  for finding in findings {
    :exactly(guesses) = finding.guesses else continue
    if finding.shortcut is none or not finding.skipped.has(stage) { continue }
    if easiest is some(best) and best.guesses <= guesses { continue }

    easiest = Bypass { skipped: finding.skipped, guesses }
  }

  easiest
}
