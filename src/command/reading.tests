// Lines that are left out of the check.
import server/scenarios
import ../main { expect_report }
import ./samples { cans_and_six_packs }

test "a bad line is listed without its control characters, and exits with 2" with scenarios {
  stdout = """
    Lines that were left out (1)
      line 2: no single or pack has the code \u{fffd}[2J

    Checked 1 product, at the prices in force from 2027-01-08 on: 1 problem.

    """
  expect_report("single;A;Sal\nprice;\u{1b}[2J;1;3", stdout, exit_code: 2)
}

test "a record that's joined onto a comment makes it a bad line" with scenarios {
  store = """
    {cans_and_six_packs}
    \u{feff}price;LATA;1;3,49
    # end\u{feff}price;FARDO;1;29,80

    """
  stdout = """
    Lines that were left out (1)
      line 4: a byte-order mark is in the middle of the line

    Checked 2 products, at the prices in force from 2027-01-08 on: 1 problem.

    """
  expect_report(store, stdout, exit_code: 2)
}
