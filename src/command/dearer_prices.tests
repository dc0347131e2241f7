// Promotions and bulk offers that cost more than they should.
import server/scenarios
import ../main { expect_report }

test "a promotion above the regular price is listed, unless lower ones hide it" with scenarios {
  store = """
    single;LATA;Lata;
    price;LATA;1;3,49
    promo;LATA;1;29,90;2027-01-08;2027-01-10
    promo;LATA;1;3,49;2027-01-11;2027-01-11
    promo;LATA;1;9,00;2027-01-01;2027-01-07
    promo;LATA;1;3,99;2027-01-15;2027-01-16
    promo;LATA;1;2,99;2027-01-15;2027-01-15
    promo;LATA;1;3,19;2027-01-16;2027-01-17
    promo;LATA;1;3,50;2027-01-17;2027-01-18

    """
  stdout = """
    Promotions dearer than the regular price (2)
      line 3: LATA (Lata) at R$ 29,90, against R$ 3,49 (line 2)
      line 9: LATA (Lata) at R$ 3,50, against R$ 3,49 (line 2)

    Checked 1 product, at the prices in force from 2027-01-08 on: 2 problems.

    """
  expect_report(store, stdout, exit_code: 1)
}
