// The families that --reprice leaves alone.
import server/scenarios { read_file, run_command, write_file }
import ../main { expect_repriced, with_tool }
import ./samples { cans_and_six_packs }

const suspect_store = """
  single;OLEO;Óleo;850
  pack;OLEO-CX;Caixa de óleo;17400;12;OLEO
  price;OLEO;1;7,00
  price;OLEO-CX;1;90,00
  single;SAL;Sal;
  pack;SAL-FD;Fardo de sal;;10;SAL
  price;SAL;1;1,40
  price;SAL-FD;1;20,00
  price;SAL-FD;5;20,01
  single;BALA;Bala;
  pack;BALA-3;Bala com 3;;3;BALA
  price;BALA;1;3,00
  price;BALA-3;1;3,60
  promo;BALA;1;1,00;2027-01-09;2027-01-09
  single;CAFE;Café;
  pack;CAFE-CX;Caixa de café;;10;CAFE
  price;CAFE;1;14,00
  price;CAFE-CX;1;200,00

  """

test "a family is left alone for the first reason that applies" with scenarios {
  stdout = """
    New prices (1)
      line 18: CAFE-CX (Caixa de café) at R$ 140,00 buying 1 or more (was R$ 200,00)

    Not repriced (3)
      line 1: OLEO (Óleo) and its packs: a pack is doubted
      line 5: SAL (Sal) and its packs: a price would fall by over 30%
      line 10: BALA (Bala) and its packs: a pack would be doubted

    Implausible pack counts (1)
      line 2: OLEO-CX (Caixa de óleo) weighs 17400 g, but 12 x OLEO weigh 10200 g

    Bulk offers dearer than loose items (4)
      line 4: OLEO-CX (Caixa de óleo) at R$ 90,00 for 12 units
        buying 1 or more costs R$ 7,50 a unit, against R$ 7,00 in 1 x OLEO (line 3)
          from 2027-01-08 on
      line 8: SAL-FD (Fardo de sal) at R$ 20,00 for 10 units
        buying 1 to 4 costs R$ 2,00 a unit, against R$ 1,40 in 1 x SAL (line 7)
          from 2027-01-08 on
      line 9: SAL-FD (Fardo de sal) at R$ 20,01 for 10 units
        buying 5 or more costs R$ 2,00... a unit, against R$ 1,40 in 1 x SAL (line 7)
          from 2027-01-08 on
        buying 5 or more costs R$ 2,001 a unit, against R$ 2,00 in 1 x SAL-FD (line 8)
          from 2027-01-08 on
      line 13: BALA-3 (Bala com 3) at R$ 3,60 for 3 units
        buying 1 or more costs R$ 1,20 a unit, against R$ 1,00 in 1 x BALA (line 14)
          on 2027-01-09

    Checked 8 products, at the prices in force from 2027-01-08 on: 5 problems.

    """
  new_file = suspect_store.replace("200,00", "140,00")
  expect_repriced(suspect_store, stdout, new_file, exit_code: 1)
}

test "--max-cut sets how far a price may fall" with scenarios {
  stdout = """
    New prices (3)
      line 8: SAL-FD (Fardo de sal) at R$ 14,00 buying 1 or more (was R$ 20,00)
      line 9: SAL-FD (Fardo de sal) at R$ 14,00 buying 5 or more (was R$ 20,01)
      line 18: CAFE-CX (Caixa de café) at R$ 140,00 buying 1 or more (was R$ 200,00)

    Not repriced (2)
      line 1: OLEO (Óleo) and its packs: a pack is doubted
      line 10: BALA (Bala) and its packs: a pack would be doubted

    Implausible pack counts (1)
      line 2: OLEO-CX (Caixa de óleo) weighs 17400 g, but 12 x OLEO weigh 10200 g

    Bulk offers dearer than loose items (2)
      line 4: OLEO-CX (Caixa de óleo) at R$ 90,00 for 12 units
        buying 1 or more costs R$ 7,50 a unit, against R$ 7,00 in 1 x OLEO (line 3)
          from 2027-01-08 on
      line 13: BALA-3 (Bala com 3) at R$ 3,60 for 3 units
        buying 1 or more costs R$ 1,20 a unit, against R$ 1,00 in 1 x BALA (line 14)
          on 2027-01-09

    Checked 8 products, at the prices in force from 2027-01-08 on: 3 problems.

    """
  new_file =
    suspect_store.replace("20,00", "14,00").replace("20,01", "14,00").replace("200,00", "140,00")
  expect_repriced(suspect_store, stdout, new_file, exit_code: 1, options: "--max-cut 31")
}

test "--max-cut runs from 0 to 100" with scenarios {
  with_tool(() => {
    write_file("store.txt", suspect_store)
    expect run_command("store.txt --reprice a --max-cut 0").stdout.contains("fall by over 0%")
    expect run_command("store.txt --reprice b --max-cut 100").exit_code == 1
    expect run_command("store.txt --reprice c --max-cut={each("101", "-1")}").exit_code == 2
    expect read_file("c") is none
  })
}

test "a pack at a third of the unit price keeps its family from being repriced" with scenarios {
  store = """
    {cans_and_six_packs}
    pack;CAIXA;Caixa;;24;LATA
    price;FARDO;1;18,00
    price;LATA;1;3,00
    price;CAIXA;1;73,00
    promo;CAIXA;1;24,00;2027-01-10;2027-01-10
    promo;CAIXA;1;24,01;2027-01-11;2027-01-11
    promo;CAIXA;1;3,00;2027-01-12;2027-01-12
    promo;CAIXA;1;5,00;2027-01-01;2027-01-07

    """
  stdout = """
    Not repriced (1)
      line 1: LATA (Lata) and its packs: a pack is doubted

    Implausible pack counts (2)
      line 3: CAIXA (Caixa) holds 24 x LATA, but at R$ 3,00 (line 9) costs no more than one
      line 3: CAIXA (Caixa) at R$ 24,00 (line 7) has at most a third of the unit price of FARDO (line 4)

    Bulk offers dearer than loose items (1)
      line 6: CAIXA (Caixa) at R$ 73,00 for 24 units
        buying 1 or more costs R$ 3,04... a unit, against R$ 3,00 in 1 x FARDO (line 4)
          from 2027-01-08 to 2027-01-09, and from 2027-01-13 on
        buying 1 or more costs R$ 3,04... a unit, against R$ 3,00 in 1 x LATA (line 5)
          from 2027-01-08 to 2027-01-09, and from 2027-01-13 on

    Checked 3 products, at the prices in force from 2027-01-08 on: 3 problems.

    """
  expect_repriced(store, stdout, new_file: store, exit_code: 1)
}
