// Compares the audit with a slow model on generated puzzles. The model tries every combination of
// answers, and calls none of the real code.
import ./audit
import ./puzzle
import ./puzzle_file
import ./samples { Attempt, Place, Sample }

// How many locations are left with every hint, without each in turn, and without any.
data Counts { locations: Int, without_each: List<Int>, without_any: Int }

fn counts(sample: Sample, truth: Attempt, skipped: [Size]) -> Counts {
  var guesses: List<List<Int>> = [[]]
  for at, span in sample.spans {
    values = if skipped.any(stage => stage == sample.stage_of(at)) {
      List.filled_by(span.high() - span.low() + 1, step => span.low() + step)
    } else {
      List.filled(1, truth.guess[at])
    }

    guesses = guesses.flat_map(guess => values.map(value => guess + [value]))
  }

  pieces = sample.pieces()
  hints = sample.hints()
  var with_all = Set<Place>(), without_any = Set<Place>()
  var without_each = List.filled(hints.size, Set<Place>())
  for guess in guesses {
    place = samples.follow(pieces, guess) else continue
    passes = hints.map(hint => hint.passes(Attempt { guess, place }, truth))
    failures = passes.count(passed => not passed)
    without_any.add(place)
    if failures == 0 { with_all.add(place) }
    for at, passed in passes {
      if failures == 0 or (failures == 1 and not passed) { without_each[at].add(place) }
    }
  }

  Counts {
    locations: with_all.size,
    without_each: without_each.map(places => places.size),
    without_any: without_any.size,
  }
}

// Returns the true answers and their place, or none if the puzzle should be rejected.
fn accepted_truth(sample: Sample) -> Attempt? {
  truth = try sample.truth()
  if sample.hints().all(hint => hint.passes(truth, truth)) { truth } else { none }
}

test "every count matches trying all the answers" (sample: Sample) {
  truth = accepted_truth(sample) else {
    expect puzzle.accept(puzzle_file.read(sample.file())) fails puzzle.Rejection(
      :no_value(_) | :not_digits(_, _) | :not_on_earth
    )
    return
  }

  findings = audit.findings(puzzle.accept(puzzle_file.read(sample.file())), 4)
  expect findings.size == 2.pow(sample.stages().size) - 1
  for finding in findings {
    expected = counts(sample, truth, finding.skipped)
    expect finding.locations == expected.locations
    expect (finding.shortcut is not none) == (expected.locations <= sample.limit)

    withdrawals = finding.shortcut else continue
    expect withdrawals.without_each.map(count => Int(count)) == expected.without_each
    expect withdrawals.without_any == expected.without_any
  }
}
