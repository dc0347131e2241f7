// Lines that are left out of the check.
import server/scenarios
import ../main { expect_report }
import ./samples { cans_and_six_packs }

test "a bad line is listed without its control characters, and exits with 2" with scenarios {
  stdout = """
    Lines that were left out (1)
      line 2: no single or pack has the code \u{fffd}[2J

    Checked 1 product, at the prices in force from 2027-01-08 on: 1 problem.

    """
  expect_report("single;A;Sal\nprice;\u{1b}[2J;1;3", stdout, exit_code: 2)
}

test "a record that's joined onto a comment makes it a bad line" with scenarios {
  store = """
    {cans_and_six_packs}
    \u{feff}price;LATA;1;3,49
    # end\u{feff}price;FARDO;1;29,80

    """
  stdout = """
    Lines that were left out (1)
      line 4: a byte-order mark is in the middle of the line

    Checked 2 products, at the prices in force from 2027-01-08 on: 1 problem.

    """
  expect_report(store, stdout, exit_code: 2)
}

test "each bad line is given its reason, and the rest are checked" with scenarios {
  store = """
    single;LATA;Lata;
    single;LATA;Outra lata;
    price;LATA;1;3,49
    price;LATA;1;3,99
    price;LATA;6;1.250,00
    price;LATA;12
    promo;LATA;1;2,99;2027-01-10;2027-01-09
    promo;LATA;1;2,99;29/02/2027;2027-03-01
    # prices\rprice;LATA;24;3,00
    price;LATA;48;3,50

    """
  stdout = """
    Lines that were left out (7)
      line 2: LATA is already listed on line 1
      line 4: LATA already has a price for that quantity on line 3
      line 5: expected a price such as 1250,90, but found "1.250,00"
      line 6: expected price;CODE;MINIMUM;PRICE
      line 7: the promotion ends before it starts
      line 8: expected a date such as 2027-01-08 or 08/01/2027, but found "29/02/2027"
      line 9: a CR isn't followed by an LF

    Bulk offers dearer than loose items (1)
      line 10: LATA (Lata) at R$ 3,50 for 1 unit
        buying 48 or more costs R$ 3,50 a unit, against R$ 3,49 in 1 x LATA (line 3)
          from 2027-01-08 on

    Checked 1 product, at the prices in force from 2027-01-08 on: 8 problems.

    """
  expect_report(store, stdout, exit_code: 2)
}

test "comments and empty lines alone make the check incomplete" with scenarios {
  stdout = "The file has no products, so nothing was checked.\n"
  expect_report("# The export failed\n\n;;;\n", stdout, exit_code: 2)
}
