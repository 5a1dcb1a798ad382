// Each test draws puzzles of one ordinary kind, and works out their counts in a way of its own.
// They have far too many guesses to try them all, so a search that does so runs out of time.
import ./audit { Count }
import ./puzzle
import ./puzzle_file

data Letter { name: Text, low: Int, high: Int, answer: Int }

fn letter(at: Size, low: Int, high: Int, answer: Int) -> Letter {
  Letter { name: "ABCDEFGHIJKLMNO"[at..at + 1], low, high, answer }
}

fn shuffled<T: Copy>(items: [T], keys: [u8]) -> List<T> {
  List.filled_by(items.size, at => at).sorted_by(at => keys[at]).map(at => items[at])
}

// Counts the locations that are left to a solver who knows none of the letters.
fn count(letters: [Letter], lines: Str, ceiling: Int = audit.usual_ceiling) -> Count {
  given = letters.map(one => "{one.name} in {one.low}..{one.high} = {one.answer}")
  text = "stage All: {given.join(", ")}\nlimit 1\n{lines}"
  audit.findings(puzzle.accept(puzzle_file.read(text)), 1, ceiling)[0].locations
}

type Highest = Int where 9 <= it <= 14
data Addend { high: Highest, is_subtracted: Bool }

test "a sum is quick in any order of its letters" (
  addends: [Addend; 9],
  written: [u8; 9],
  given: [u8; 9],
  is_last_digit: Bool,
) {
  letters = List.filled_by(9, at => letter(at, 1, addends[at].high, 1))
  signed = List.filled_by(9, at => {
    "{if addends[at].is_subtracted { "-" } else { "+" }}{letters[at].name}"
  })

  parts = shuffled(signed, written)
  sum = "{parts[..5].join("")}-(7{parts[5..].join("")})+500".trim_prefix("+")
  decimals = if is_last_digit { "43(({sum})%10)" } else { "({sum}:3)" }
  totals = letters.sum(one => one.high - one.low) + 1
  expect count(shuffled(letters, given), "formula N 51 28.{decimals} W 000 03.265")
    == :exactly(if is_last_digit { 10 } else { totals })
}
