// Promotions and bulk offers that cost more than they should.
import server/scenarios
import ../main { expect_report }

test "a promotion above the regular price is listed, unless lower ones hide it" with scenarios {
  store = """
    single;LATA;Lata;
    price;LATA;1;3,49
    promo;LATA;1;29,90;2027-01-08;2027-01-10
    promo;LATA;1;3,49;2027-01-11;2027-01-11
    promo;LATA;1;9,00;2027-01-01;2027-01-07
    promo;LATA;1;3,99;2027-01-15;2027-01-16
    promo;LATA;1;2,99;2027-01-15;2027-01-15
    promo;LATA;1;3,19;2027-01-16;2027-01-17
    promo;LATA;1;3,50;2027-01-17;2027-01-18

    """
  stdout = """
    Promotions dearer than the regular price (2)
      line 3: LATA (Lata) at R$ 29,90, against R$ 3,49 (line 2)
      line 9: LATA (Lata) at R$ 3,50, against R$ 3,49 (line 2)

    Checked 1 product, at the prices in force from 2027-01-08 on: 2 problems.

    """
  expect_report(store, stdout, exit_code: 1)
}

test "a spreadsheet's promotions are compared on the day that they share" with scenarios {
  store = """
    SINGLE; LATA ;"Lata; 350 ml";;;\r
    Pack;FARDO;Fardo;;6;LATA\r
    ;;;;;\r
    price;LATA;1;3.5;;\r
    price;FARDO;1;20;;\r
    promo;LATA;1;3.40;10/01/2027;13/01/2027\r
    promo;FARDO;1;20.41;13/01/2027;15/01/2027\r

    """
  stdout = """
    Promotions dearer than the regular price (1)
      line 7: FARDO (Fardo) at R$ 20,41, against R$ 20,00 (line 5)

    Bulk offers dearer than loose items (1)
      line 7: FARDO (Fardo) at R$ 20,41 for 6 units
        buying 1 or more costs R$ 3,401... a unit, against R$ 3,40 in 1 x LATA (line 6)
          on 2027-01-13

    Checked 2 products, at the prices in force from 2027-01-08 on: 2 problems.

    """
  expect_report(store, stdout, exit_code: 1)
}
