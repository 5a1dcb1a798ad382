// The puzzles that the tests of several modules share.
import ./puzzle { Puzzle }
import ./puzzle_file

pub fn accepted(text: Str) -> Puzzle { puzzle.accept(puzzle_file.read(text)) }

// With no hints, skipping one stage leaves 10 locations, and skipping both leaves 100.
pub fn two_digits(limit: Int, more_lines: Str) -> Puzzle {
  text = """
    stage One: A in 0..9 = 1
    stage Two: B in 0..9 = 2
    formula N 50 00.00A E 008 00.00B
    limit {limit}
    {more_lines}
    """
  accepted(text)
}

// These are hints for `two_digits`. Of its 100 locations, the checksum leaves 4 and the area 9.
pub const checksum = "checksum A + B = 3\n"
pub const area = "area N 50 00.000 E 008 00.000 to N 50 00.002 E 008 00.002\n"
