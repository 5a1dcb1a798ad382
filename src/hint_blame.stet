// Says which hints open each shortcut, and adds up the blame on each hint.
import ./audit { Finding, Withdrawals, every_hint, is_true_of }
import ./counting { guesses_agree, is_at_most, withdrawing_loses_no_location }
import ./puzzle { GuessLimit, Puzzle }

part hint_blame_proofs

pub type Cause =
  | hints(List<Size>)  // Withdrawing any one of these would close the shortcut.
  | overlapping_hints  // It would take withdrawing more than one.
  | formulas           // It's open even with no hints.

pub fn cause(withdrawals: Withdrawals, limit: GuessLimit) -> Cause {
  claim every hint: Size {
    (result is :hints(culprits) and culprits.has(hint)) == is_closed_by(hint, withdrawals, limit)
  }

  claim if result is :hints(culprits) { not culprits.is_empty() }
  claim (result is :formulas)
    == (survives_each(withdrawals, limit) and is_at_most(withdrawals.without_any, limit))
  claim (result is :overlapping_hints)
    == (survives_each(withdrawals, limit) and not is_at_most(withdrawals.without_any, limit))

  var blamed = List<Size>()
  for hint, guesses in withdrawals.without_each {
    if not guesses.is_within(limit) { blamed.push(hint) }
  }

  if not blamed.is_empty() { return :hints(blamed) }
  if withdrawals.without_any.is_within(limit) { :formulas } else { :overlapping_hints }
}

fn cause_of(finding: Finding, limit: GuessLimit) -> Cause? { cause(try finding.shortcut, limit) }

// How many of the shortcuts are down to each hint, and how many to hints that overlap.
pub data Blame { by_hint: List<Size>, overlaps: Size }

pub fn blame(findings: [Finding], hint_count: Size, limit: GuessLimit) -> Blame {
  // A shortcut counts against every hint whose withdrawal would close it.
  claim result.by_hint.size == hint_count
  claim every hint, shortcuts in result.by_hint {
    shortcuts == findings.count(finding => {
      finding.shortcut is some(withdrawals) and is_closed_by(hint, withdrawals, limit)
    })
  }

  claim result.overlaps == findings.count(finding => {
    finding.shortcut is some(withdrawals)
      and survives_each(withdrawals, limit)
      and not is_at_most(withdrawals.without_any, limit)
  })

  Blame {
    by_hint: List.filled_by(hint_count, hint => {
      findings.count(
        finding => cause_of(finding, limit) is some(:hints(blamed)) and blamed.has(hint)
      )
    }),
    overlaps: findings.count(finding => cause_of(finding, limit) is some(:overlapping_hints)),
  }
}
