// The new prices and promotions that --reprice writes.
import server/scenarios
import ../main { expect_repriced }
import ./samples { cans_and_six_packs, cheaper_by_the_dozen, store_with_later_promotions }

test "--reprice writes a corrected copy" with scenarios {
  store = """
    {cheaper_by_the_dozen}
    price;CAIXA;1;79,00

    """
  stdout = """
    New prices (2)
      line 7: CAIXA (Caixa) at R$ 78,00 buying 1 or more (was R$ 79,00)
      line 8: FARDO (Fardo) at R$ 19,50 buying 2 or more (was R$ 19,80)

    Checked 3 products, at the prices in force from 2027-01-08 on: 0 problems.

    """
  new_file = store.replace("79,00", "78,00") + "price;FARDO;2;19,50\n"
  expect_repriced(store, stdout, new_file)
}

test "each size is repriced from the new price of the one below it" with scenarios {
  store = """
    single;SUCO;Suco;
    pack;P4;Suco com 4;;4;SUCO
    pack;P7;Suco com 7;;7;SUCO
    pack;P70;Suco com 70;;10;P7
    price;P70;1;174,82
    price;P7;1;17,60
    price;P4;1;9,99
    price;SUCO;1;2,60
    price;SUCO;3;2,70
    """
  stdout = """
    New prices (3)
      line 5: P70 (Suco com 70) at R$ 174,80 buying 1 or more (was R$ 174,82)
      line 6: P7 (Suco com 7) at R$ 17,48 buying 1 or more (was R$ 17,60)
      line 9: SUCO (Suco) at R$ 2,60 buying 3 or more (was R$ 2,70)

    Checked 4 products, at the prices in force from 2027-01-08 on: 0 problems.

    """
  new_file = store.replace("174,82", "174,80").replace("17,60", "17,48").replace("2,70", "2,60\n")
  expect_repriced(store, stdout, new_file)
}

test "promotions are added for the checked days" with scenarios {
  store = """
    {cheaper_by_the_dozen}
    price;CAIXA;1;76,80
    promo;LATA;1;2,99;2027-01-05;2027-01-10
    promo;LATA;1;2,99;2027-01-11;2027-01-12
    promo;CAIXA;1;74,00;2027-01-08;2027-01-09
    promo;FARDO;1;17,40;2027-01-20;2027-01-31

    """
  stdout = """
    New prices (7)
      line 12: LATA (Lata) at R$ 2,99 buying 12 or more (was R$ 3,25) from 2027-01-08 to 2027-01-12
      line 13: FARDO (Fardo) at R$ 19,50 buying 2 or more (was R$ 19,80)
      line 14: FARDO (Fardo) at R$ 17,94 buying 1 or more (was R$ 19,80) from 2027-01-08 to 2027-01-12
      line 15: FARDO (Fardo) at R$ 17,94 buying 2 or more (was R$ 19,80) from 2027-01-08 to 2027-01-12
      line 16: FARDO (Fardo) at R$ 17,40 buying 2 or more (was R$ 17,40) from 2027-01-20 to 2027-01-31
      line 17: CAIXA (Caixa) at R$ 71,76 buying 1 or more (was R$ 76,80) from 2027-01-08 to 2027-01-12
      line 18: CAIXA (Caixa) at R$ 69,60 buying 1 or more (was R$ 76,80) on 2027-01-20

    Checked 3 products, at the prices in force from 2027-01-08 to 2027-01-20: 0 problems.

    """
  added = """
    promo;LATA;12;2,99;2027-01-08;2027-01-12
    price;FARDO;2;19,50
    promo;FARDO;1;17,94;2027-01-08;2027-01-12
    promo;FARDO;2;17,94;2027-01-08;2027-01-12
    promo;FARDO;2;17,40;2027-01-20;2027-01-31
    promo;CAIXA;1;71,76;2027-01-08;2027-01-12
    promo;CAIXA;1;69,60;2027-01-20;2027-01-20

    """
  new_file = store + added
  expect_repriced(store, stdout, new_file, options: "--until 2027-01-20")
}

test "a dearer promotion isn't repriced, and is listed by the new file's prices" with scenarios {
  store = """
    {cans_and_six_packs}
    price;LATA;1;3,00
    price;FARDO;1;19,80
    promo;FARDO;1;19,00;2027-01-10;2027-01-12
    promo;LATA;1;29,90;2027-01-20;2027-01-20

    """
  stdout = """
    New prices (2)
      line 4: FARDO (Fardo) at R$ 18,00 buying 1 or more (was R$ 19,80)
      line 7: FARDO (Fardo) at R$ 18,00 buying 1 or more (was R$ 19,00) from 2027-01-10 to 2027-01-12

    Promotions dearer than the regular price (1)
      line 6: LATA (Lata) at R$ 29,90, against R$ 3,00 (line 3)

    Checked 2 products, at the prices in force from 2027-01-08 on: 1 problem.

    """
  new_file = store.replace("19,80", "18,00") + "promo;FARDO;1;18,00;2027-01-10;2027-01-12\n"
  expect_repriced(store, stdout, new_file, exit_code: 1)
}

test "a file with no dearer offer on the checked days is copied exactly" with scenarios {
  store = """
    {cans_and_six_packs}
    price;LATA;1;3,00
    price;FARDO;1;19,80
    promo;FARDO;1;18,00;2027-01-01;2027-01-31

    """
  stdout = "Checked 2 products, at the prices in force from 2027-01-08 to 2027-01-31: 0 problems.\n"
  expect_repriced(store, stdout, new_file: store, options: "--until 2027-01-31")
}

test "a new regular price doesn't take a promotion away after --until" with scenarios {
  store = store_with_later_promotions
  stdout = """
    New prices (2)
      line 11: FARDO (Fardo) at R$ 19,50 buying 2 or more (was R$ 19,80)
      line 12: FARDO (Fardo) at R$ 17,40 buying 2 or more (was R$ 17,40) from 2027-01-15 to 2027-01-17

    Checked 3 products, at the prices in force on 2027-01-08: 0 problems.

    """
  new_file = store + "price;FARDO;2;19,50\npromo;FARDO;2;17,40;2027-01-15;2027-01-17\n"
  expect_repriced(store, stdout, new_file, options: "--until 2027-01-08")
}

test "an endless promotion is kept, with quotes and CR LF" with scenarios {
  store = """
    single;LATA;Lata;\r
    pack;"F;6";Fardo;;6;LATA\r
    price;LATA;1;3.49\r
    price;LATA;12;3.25\r
    price;"F;6";1;19.80\r
    promo;"F;6";1;17.40;15/01/2027;31/12/9999\r

    """
  stdout = """
    New prices (2)
      line 7: F;6 (Fardo) at R$ 19,50 buying 2 or more (was R$ 19,80)
      line 8: F;6 (Fardo) at R$ 17,40 buying 2 or more (was R$ 17,40) from 2027-01-15 on

    Checked 2 products, at the prices in force on 2027-01-08: 0 problems.

    """
  added = """
    price;"F;6";2;19,50\r
    promo;"F;6";2;17,40;2027-01-15;9999-12-31\r

    """
  expect_repriced(store, stdout, new_file: store + added, options: "--until 2027-01-08")
}
