// Line endings, and the byte-order mark that files from Windows start with.
import server/scenarios
import ./run { expect_places, expect_results }

test "a file from Windows is read like any other" with scenarios {
  cards = "\u{feff}Ann: 80+ . . | 100+ . .\r\n \r\n"
  expect_results(cards, "Ann: 180 (snatch 80, clean and jerk 100)\n")
}

test "two files from Windows can be joined, even if one starts with a blank line" with scenarios {
  expect_results(
    "\u{feff}Ann: 80+ . . | 100+ . .\r\n" + "\u{feff}\r\nBo: 90+ . . | 120+ . .\r\n",
    "Ann: 180 (snatch 80, clean and jerk 100)\nBo: 210 (snatch 90, clean and jerk 120)\n",
  )
}

test "a note ends at a CR, and doesn't hide the rest of the file" with scenarios {
  cards = "# Club open\r[Women 59 kg]\rAnn: 80+ . . | 100+ . . # jury\rBo Kim: 70+ . . | 90+ . .\r"
  places = """
    [Women 59 kg]
    1. Ann: 180 (snatch 80 place 1, clean and jerk 100 place 1)
    2. Bo Kim: 160 (snatch 70 place 2, clean and jerk 90 place 2)

    """
  expect_places(cards, places)
}

test "a file may mix LF, CR LF and CR, and each counts as one line" with scenarios {
  cards = "# Day 1\r\nAnn: 80+ . . | 100+ . .\r\r\nBo Kim: 70+ . . | 90+ . .\n\r"
    + "Cy Diaz: 70+ 70+ 72- | 90+ 93+ 95-\r"
  results = """
    Ann: 180 (snatch 80, clean and jerk 100)
    Bo Kim: 160 (snatch 70, clean and jerk 90)
    Cy Diaz: rejected

    """
  expect_results(cards, results, errors: ["cards:6:14:"])
}
