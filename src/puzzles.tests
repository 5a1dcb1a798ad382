// The puzzles that the tests of several modules share.
import ./puzzle { Puzzle }
import ./puzzle_file

pub fn accepted(text: Str) -> Puzzle { puzzle.accept(puzzle_file.read(text)) }

pub const mill: Str = embed "../examples/mill.txt"

// Each stage gives one of the six decimals.
pub const six_digits = """
  stage Gate: A in 0..9 = 4
  stage Well: B in 0..9 = 3
  stage Oak: C in 0..9 = 7
  stage Pier: D in 0..9 = 2
  stage Mill: E in 0..9 = 6
  stage Bell: F in 0..9 = 5
  formula N 51 28.ABC W 000 03.DEF
  """

// With no hints, skipping one stage leaves 10 locations, and skipping both leaves 100.
pub fn two_digits(limit: Int, more_lines: Str) -> Puzzle {
  text = """
    stage One: A in 0..9 = 1
    stage Two: B in 0..9 = 2
    formula N 50 00.00A E 008 00.00B
    limit {limit}
    {more_lines}
    """
  accepted(text)
}

// These are hints for `two_digits`. Of its 100 locations, the checksum leaves 4 and the area 9.
pub const checksum = "checksum A + B = 3\n"
pub const area = "area N 50 00.000 E 008 00.000 to N 50 00.002 E 008 00.002\n"

// In the puzzles below, skipping more stages can take fewer searches, since it shifts the strips.
//
// Gate's answers 1 to 6 make a block of two rows and three columns. Its true answer, 0, is a stray
// location south of the block, which the other stages move. In thousandths of a minute:
//
//   north 3:  A=1      A=3      A=5
//   north 2:  A=6      A=2      A=4
//   north 1:  A=0, B=1
//   north 0:  A=0, B=0
//             east 0   east 10  east 20
//
// With `patch 2`, a strip has two rows, and each of its columns is a search. Skipping Gate starts a
// strip at north 1, which splits the block, so that takes 6 searches. Skipping Well too starts one
// at north 0, which leaves the block whole, so that takes just 4.
const gate = "stage Gate: A in 0..6 = 0"
const block_column = "(A//2%3)"
pub const if_stray = "(6-A)//6"  // This is 1 for the stray location, and 0 in the block.

fn strips_latitude(stray_row: Str) -> Text { "N 00 00.00((A+5)//6*(2+A%2)+{if_stray}*{stray_row})" }

// The defaults give the picture above. `hundreds` is the first decimal of the longitude.
pub fn shifting_strips(
  third_stage: Str,
  limit: Int,
  stray_row: Str = "B",
  hundreds: Str = "0",
) -> Text {
  """
    {gate}
    stage Well: B in 0..1 = 1
    stage {third_stage}
    formula {strips_latitude(stray_row)} E 000 00.{hundreds}{block_column}0
    patch 2
    limit {limit}
    """
}

type Factor = Int where 0 <= it <= 2

// How three other stages move the stray location: between its two rows, and up to 2 thousandths
// west. Here the block lies west of Greenwich.
pub data StrayMoves { south: [Factor; 4], west: [Factor; 4] }

pub fn StrayMoves.puzzle(self, limit: Int, patch_line: Str) -> Puzzle {
  moves = [@south, @west].map(by => "(({by[0]}*B+{by[1]}*C+{by[2]}*D+{by[3]}*B*C)%3)")
  latitude = strips_latitude("(1-{moves[0]}%2)")
  text = """
    stage Well: B in 0..1 = 0
    {gate}
    stage Oak: C in 0..1 = 0
    stage Pier: D in 0..2 = 0
    formula {latitude} W 000 00.0{block_column}({if_stray}*{moves[1]})
    limit {limit}
    {patch_line}
    """
  accepted(text)
}
