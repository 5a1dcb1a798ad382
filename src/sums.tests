import scan
import ./notation

fn parse(text: Str) -> Formula {
  var input = scan.new(text)
  notation.read_formula(edit input, ['A', 'B', 'C'])
}

test "each sum is put in the order in which its parts become known" {
  (written, expected) = each(
    ("A+B+C", "C+A+B"),
    ("B-(A-C)+5", "5+C-A+B"),
    ("A-C", "0-C+A"),
    ("C*B+A", "A+C*B"),
    ("sum(B+A)*(A+C)%10", "sum(A+B)*(C+A)%10"),
  )
  ranges = List.filled(3, Range { low: 1, high: 26 })
  expect rearranged(parse(written), [2, 0, 1], ranges) == parse(expected)
}

test "a sum that might overflow in another order is left alone" {
  ranges = List.filled(3, Range { low: Int.max_value() - 9, high: Int.max_value() })
  expect rearranged(parse("A-B+C"), [2, 0, 1], ranges) == parse("A-B+C")
}
