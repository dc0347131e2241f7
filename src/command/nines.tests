// New prices that end in 9.
import server/scenarios
import ../main { expect_report, expect_repriced }
import ./samples { cans_and_six_packs, cheaper_by_the_dozen, store_with_later_promotions }

test "--nines writes and prints a new price that ends in 9" with scenarios {
  store = """
    {cheaper_by_the_dozen}
    price;CAIXA;1;76,80

    """
  stdout = """
    New prices (1)
      line 8: FARDO (Fardo) at R$ 19,49 buying 2 or more (was R$ 19,80)

    Checked 3 products, at the prices in force from 2027-01-08 on: 0 problems.

    """
  new_file = store + "price;FARDO;2;19,49\n"
  expect_repriced(store, stdout, new_file, options: "--nines")
}

test "higher quantities and larger packs start from the moved price" with scenarios {
  store = """
    {cans_and_six_packs}
    pack;CAIXA;Caixa;;10;FARDO
    price;LATA;1;3,00
    price;FARDO;1;19,80
    price;FARDO;5;18,00
    price;CAIXA;1;180,00

    """
  stdout = """
    New prices (3)
      line 5: FARDO (Fardo) at R$ 17,99 buying 1 or more (was R$ 19,80)
      line 6: FARDO (Fardo) at R$ 17,99 buying 5 or more (was R$ 18,00)
      line 7: CAIXA (Caixa) at R$ 179,89 buying 1 or more (was R$ 180,00)

    Checked 3 products, at the prices in force from 2027-01-08 on: 0 problems.

    """
  new_file = store.replace("19,80", "17,99").replace("18,00", "17,99").replace("180,00", "179,89")
  expect_repriced(store, stdout, new_file, options: "--nines")

  nothing_more = "Checked 3 products, at the prices in force from 2027-01-08 on: 0 problems.\n"
  expect_repriced(new_file, nothing_more, new_file, options: "--nines")
}

test "a price halfway between two nines takes the lower, and a nine stays" with scenarios {
  store = """
    single;SUCO;Suco;
    pack;TRIO;Suco com 3;;3;SUCO
    price;SUCO;1;2,98
    price;SUCO;12;2,97
    price;TRIO;1;9,20
    single;CHA;Chá;
    pack;CHA-3;Chá com 3;;3;CHA
    price;CHA;1;2,33
    price;CHA-3;1;7,10

    """
  stdout = """
    New prices (2)
      line 5: TRIO (Suco com 3) at R$ 8,89 buying 1 or more (was R$ 9,20)
      line 9: CHA-3 (Chá com 3) at R$ 6,99 buying 1 or more (was R$ 7,10)

    Checked 4 products, at the prices in force from 2027-01-08 on: 0 problems.

    """
  new_file = store.replace("9,20", "8,89").replace("7,10", "6,99")
  expect_repriced(store, stdout, new_file, options: "--nines")
}

test "consecutive days with the same moved price share a line" with scenarios {
  store = """
    single;SUCO;Suco;
    pack;TRIO;Suco com 3;;3;SUCO
    price;SUCO;1;3,20
    price;TRIO;1;9,50
    promo;SUCO;1;2,98;2027-01-10;2027-01-11
    promo;SUCO;1;2,97;2027-01-12;2027-01-13
    promo;SUCO;1;3,00;2027-01-14;2027-01-14

    """
  stdout = """
    New prices (2)
      line 8: TRIO (Suco com 3) at R$ 8,89 buying 1 or more (was R$ 9,50) from 2027-01-10 to 2027-01-13
      line 9: TRIO (Suco com 3) at R$ 8,99 buying 1 or more (was R$ 9,50) on 2027-01-14

    Checked 2 products, at the prices in force from 2027-01-08 on: 0 problems.

    """
  new_file =
    store + "promo;TRIO;1;8,89;2027-01-10;2027-01-13\npromo;TRIO;1;8,99;2027-01-14;2027-01-14\n"
  expect_repriced(store, stdout, new_file, options: "--nines")
}

test "a moved price can be too deep a cut, or be doubted" with scenarios {
  store = """
    single;CAFE;Café;
    pack;CAFE-CX;Caixa de café;;10;CAFE
    price;CAFE;1;14,00
    price;CAFE-CX;1;200,00
    single;BALA;Bala;
    pack;BALA-3;Bala com 3;;3;BALA
    price;BALA;1;2,99
    price;BALA-3;1;3,60
    promo;BALA;1;1,00;2027-01-09;2027-01-09

    """
  stdout = """
    Not repriced (2)
      line 1: CAFE (Café) and its packs: a price would fall by over 30%
      line 5: BALA (Bala) and its packs: a pack would be doubted

    Bulk offers dearer than loose items (2)
      line 4: CAFE-CX (Caixa de café) at R$ 200,00 for 10 units
        buying 1 or more costs R$ 20,00 a unit, against R$ 14,00 in 1 x CAFE (line 3)
          from 2027-01-08 on
      line 8: BALA-3 (Bala com 3) at R$ 3,60 for 3 units
        buying 1 or more costs R$ 1,20 a unit, against R$ 1,00 in 1 x BALA (line 9)
          on 2027-01-09

    Checked 4 products, at the prices in force from 2027-01-08 on: 2 problems.

    """
  expect_repriced(store, stdout, new_file: store, exit_code: 1, options: "--nines")
}

test "a new price below 9 centavos isn't moved" with scenarios {
  store = """
    single;SACO;Sacola;
    price;SACO;1;0,04
    price;SACO;100;0,05
    single;COPO;Copo;
    price;COPO;1;0,10
    price;COPO;50;0,12

    """
  stdout = """
    New prices (2)
      line 3: SACO (Sacola) at R$ 0,04 buying 100 or more (was R$ 0,05)
      line 6: COPO (Copo) at R$ 0,09 buying 50 or more (was R$ 0,12)

    Checked 2 products, at the prices in force from 2027-01-08 on: 0 problems.

    """
  new_file = store.replace("0,05", "0,04").replace("0,12", "0,09")
  expect_repriced(store, stdout, new_file, options: "--nines")
}

test "a promotion that's kept after --until ends in 9, and shares a line" with scenarios {
  store = store_with_later_promotions
  stdout = """
    New prices (3)
      line 11: FARDO (Fardo) at R$ 19,49 buying 2 or more (was R$ 19,80)
      line 12: FARDO (Fardo) at R$ 17,39 buying 2 or more (was R$ 17,40) from 2027-01-15 to 2027-01-17
      line 13: CAIXA (Caixa) at R$ 69,49 buying 1 or more (was R$ 76,80) on 2027-01-15

    Checked 3 products, at the prices in force from 2027-01-08 to 2027-01-15: 0 problems.

    """
  added = """
    price;FARDO;2;19,49
    promo;FARDO;2;17,39;2027-01-15;2027-01-17
    promo;CAIXA;1;69,49;2027-01-15;2027-01-15

    """
  new_file = store + added
  expect_repriced(store, stdout, new_file, options: "--nines --until 2027-01-15")
}

test "--nines does nothing without --reprice" with scenarios {
  store = """
    {cheaper_by_the_dozen}
    price;CAIXA;1;76,80

    """
  stdout = """
    Bulk offers dearer than loose items (1)
      line 6: FARDO (Fardo) at R$ 19,80 for 6 units
        buying 2 or more costs R$ 3,30 a unit, against R$ 3,25 in 12 x LATA (line 5)
          from 2027-01-08 on

    Checked 3 products, at the prices in force from 2027-01-08 on: 1 problem.

    """
  expect_report(store, stdout, exit_code: 1, options: "--nines")
}
