// Runs the command on puzzles that it has to reject or refuse, and checks its message and exit
// code.
import server/scenarios { CommandResult, run_command, write_file }
import ./main { refusal, too_wide, with_tool }
import ./puzzles { mill }

test "a puzzle whose true location fails a clue is rejected, with no report" with scenarios {
  (from, to, reason) = each(
    ("= 1843", "= 1643", "A is 1643, which is outside its range 1700..2000"),
    ("= 12", "= 8", "with the true answers, (C-9) is -1, and not from 0 to 9"),
    ("(C-9)", "(C/5)", "with the true answers, (C/5) has no whole value"),
    ("coordinates = 46", "C/5 = 2", "with the true answers, checksum C/5 = 2 has no whole value"),
    ("N 51 2(", "N 51 6(", "the true answers give too many degrees or minutes"),
    ("= 46", "= 45", "the true location fails checksum coordinates = 45, since it gives 46"),
    (
      "= 265",
      "= 256",
      "the true answers lead to N 51 28.437 W 000 03.256, "
        + "but the cache is at N 51 28.437 W 000 03.265",
    ),
    (
      "N 51 29.000",
      "N 51 28.436",
      "N 51 28.437 W 000 03.265 is outside the area "
        + "(whose corners go south-west first, then north-east)",
    ),
  )
  with_tool(() => {
    expect run_command("-", input: mill.replace(from, to))
      == refusal(1, "the puzzle is rejected: {reason}")
  })
}

test "a puzzle is still rejected with --brief" with scenarios {
  reason = "the true location fails checksum coordinates = 45, since it gives 46"
  with_tool(() => {
    expect run_command("- --brief", input: mill.replace("= 46", "= 45"))
      == refusal(1, "the puzzle is rejected: {reason}")
  })
}

test "input that can't be used exits with 2" with scenarios {
  with_tool(() => {
    expect run_command("none.txt") == refusal(2, "\"none.txt\": no such file or folder")
    expect run_command("mill.txt --skip 0").exit_code == 2
    write_file("latin1.txt", concat([mill, "# Caf", [0xe9]]))
    expect run_command("latin1.txt") == refusal(2, "the puzzle isn't UTF-8 text")
    expect run_command("-", input: mill.replace("(C-9)", "(Q-9)"))
      == refusal(2, "line 7, column 27: no stage gives Q")

    // The true answer is harmless here, and only a wrong one overflows.
    expect run_command("-", input: mill.replace("(C-9)", "((C-12)*9223372036854775807+3)"))
      == refusal(2, "a formula overflows 64 bits, so narrow the ranges")
  })
}

test "an area that's given east side first is refused" with scenarios {
  text = """
    stage Gate: A in 0..9 = 3
    formula N 51 28.437 W 000 0A.265
    area N 51 27.000 W 000 04.000 to N 51 29.000 W 000 05.000
    limit 5
    """
  with_tool(() => {
    expect run_command("-", input: text) == refusal(2, "line 3, column 6: {too_wide}")
  })
}

test "a patch of over 100 metres is refused" with scenarios {
  text = """
    stage Gate: A in 0..9 = 7
    formula N 51 28.43A W 000 03.265
    limit 5
    patch 101
    """
  with_tool(() => {
    expect run_command("-", input: text)
      == refusal(2, "line 4, column 1: a patch has to be from 1 to 100 metres")
  })
}

test "an overflow with the true answers isn't blamed on the ranges" with scenarios {
  (from, to, formula) = each(
    ("(C-9)", "(A*A*A*A*A*A%10)", "(A*A*A*A*A*A%10)"),
    ("coordinates = 46", "sum(A*A*A*A*A*A) = 1", "checksum sum(A*A*A*A*A*A) = 1"),
  )
  with_tool(() => {
    expect run_command("-", input: mill.replace(from, to))
      == refusal(2, "with the true answers, {formula} overflows 64 bits")
  })
}

test "a slip in a puzzle of one stage is named" with scenarios {
  gate = "stage Gate: A in 0..9 = 3"
  (text, expected): (Text, CommandResult) = each(
    (
      "{gate}\nformula N 51 28.4A7 W 000 03.265\nlimit 5\ncache N 51 28.473 W 000 03.265\n",
      refusal(
        1,
        "the puzzle is rejected: the true answers lead to N 51 28.437 W 000 03.265, "
          + "but the cache is at N 51 28.473 W 000 03.265",
      ),
    ),
    (
      "{gate}\nformula N 51 28.4Q7 W 000 03.265\nlimit 5\n",
      refusal(2, "line 2, column 18: no stage gives Q"),
    ),
    (
      "stage Church: A in 1700..2000 = 1843\n"
        + "formula N 51 28.43(A*A*A*A*A*A%10) W 000 03.265\nlimit 5\n",
      refusal(2, "with the true answers, (A*A*A*A*A*A%10) overflows 64 bits"),
    ),
  )
  with_tool(() => { expect run_command("-", input: text) == expected })
}
