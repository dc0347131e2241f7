// Packs that are doubted, or can't be priced.
import server/scenarios { run_command }
import ../main { expect_report, with_tool }
import ./samples { cans_and_six_packs }

test "a six-pack's quantity price is doubted if it's below one can's" with scenarios {
  store = """
    {cans_and_six_packs}
    price;LATA;1;3,49
    price;FARDO;1;19,80
    price;FARDO;5;3,10
    """
  stdout = """
    Implausible pack counts (1)
      line 2: FARDO (Fardo) holds 6 x LATA, but at R$ 3,10 (line 5) costs no more than one

    Checked 2 products, at the prices in force from 2027-01-08 on: 1 problem.

    """
  expect_report(store, stdout, exit_code: 1)
}

test "a promotion at one can's price is doubted if one of its days is checked" with scenarios {
  store = """
    {cans_and_six_packs}
    price;LATA;1;3,49
    price;FARDO;1;19,80
    promo;FARDO;1;2,99;2027-01-01;2027-01-07
    promo;FARDO;1;3,49;2027-01-31;2027-02-05
    promo;FARDO;1;3,50;2027-01-20;2027-01-21
    promo;FARDO;1;2,99;2027-02-01;2027-02-02
    promo;FARDO;1;2,99;2027-01-02;2027-01-08
    """
  stdout = """
    Implausible pack counts (3)
      line 2: FARDO (Fardo) holds 6 x LATA, but at R$ 3,49 (line 6) costs no more than one
      line 2: FARDO (Fardo) holds 6 x LATA, but at R$ 2,99 (line 9) costs no more than one
      line 2: FARDO (Fardo) at R$ 3,50 (line 7) has at most a third of the unit price of LATA (line 3)

    Checked 2 products, at the prices in force from 2027-01-08 to 2027-01-31: 3 problems.

    """
  expect_report(store, stdout, exit_code: 1, options: "--until 2027-01-31")
}

test "two for the price of one is a fair offer, and three isn't" with scenarios {
  store = """
    single;LATA;Lata
    pack;DUPLA;Dupla;;2;LATA
    pack;TRIO;Trio;;3;LATA
    price;LATA;1;3,49
    price;DUPLA;1;6,90
    price;TRIO;1;10,20
    promo;DUPLA;1;3,49;2027-01-10;2027-01-12
    promo;TRIO;1;3,49;2027-01-10;2027-01-12
    """
  stdout = """
    Implausible pack counts (1)
      line 3: TRIO (Trio) holds 3 x LATA, but at R$ 3,49 (line 8) costs no more than one

    Checked 3 products, at the prices in force from 2027-01-08 on: 1 problem.

    """
  expect_report(store, stdout, exit_code: 1)
}

test "a doubted offer names the outermost thing that fits, and is still compared" with scenarios {
  store = """
    single;LATA;Lata;370
    pack;FARDO;Fardo;2240;6;LATA
    pack;MEIA;Meia caixa;4500;2;FARDO
    pack;CAIXA;Caixa;20000;4;FARDO
    price;LATA;1;3,49
    price;FARDO;1;19,80
    price;MEIA;1;39,00
    price;CAIXA;1;19,80
    price;CAIXA;10;3,00
    price;MEIA;2;19,80
    price;MEIA;10;3,00
    """
  stdout = """
    Implausible pack counts (4)
      line 3: MEIA (Meia caixa) holds 12 x LATA, but at R$ 3,00 (line 11) costs no more than one
      line 4: CAIXA (Caixa) weighs 20000 g, but 4 x FARDO weigh 8960 g
      line 4: CAIXA (Caixa) holds 4 x FARDO, but at R$ 19,80 costs no more than one
      line 4: CAIXA (Caixa) holds 4 x FARDO, but at R$ 3,00 (line 9) costs no more than one

    Bulk offers dearer than loose items (1)
      line 8: CAIXA (Caixa) at R$ 19,80 for 24 units
        buying 5 to 9 costs R$ 0,82... a unit, against R$ 0,25 in 10 x MEIA (line 11)
          from 2027-01-08 on

    Checked 4 products, at the prices in force from 2027-01-08 on: 5 problems.

    """
  expect_report(store, stdout, exit_code: 1)
}

test "a case is doubted at about the price of one can, or of a six-pack" with scenarios {
  store = """
    single;LATA;Lata;
    pack;CAIXA;Caixa;;24;LATA
    price;LATA;1;3,29
    price;CAIXA;1;3,49
    single;AGUA;Água;
    pack;AGUA-6;Fardo de água;;6;AGUA
    pack;AGUA-24;Caixa de água;;24;AGUA
    price;AGUA-6;1;19,80
    price;AGUA-24;1;19,80

    """
  stdout = """
    Implausible pack counts (2)
      line 2: CAIXA (Caixa) at R$ 3,49 (line 4) has at most a third of the unit price of LATA (line 3)
      line 7: AGUA-24 (Caixa de água) at R$ 19,80 (line 9) has at most a third of the unit price of AGUA-6 (line 8)

    Checked 5 products, at the prices in force from 2027-01-08 on: 2 problems.

    """
  expect_report(store, stdout, exit_code: 1)
}

test "options set what's plausible" with scenarios {
  input = "single;A;Sal;100\npack;B;Fardo;1400;10;A"
  with_tool(() => {
    expect run_command("-", input).exit_code == 1
    expect run_command("- --packaging 40", input).exit_code == 0
    expect run_command("- --packaging 40 --max-count 9", input).exit_code == 1
    expect run_command("- --max-count 0", input).exit_code == 2
  })
}

test "counts and weights are doubted just past their limits" with scenarios {
  store = """
    single;SAL;Sal;100
    pack;A;Fardo;1400;10;SAL
    pack;B;Fardo;1401;10;SAL
    pack;C;Fardo;950;10;SAL
    pack;D;Fardo;949;10;SAL
    pack;E;Fardo;;11;SAL
    pack;F;Avulso;0;1;SAL
    pack;G;Caixa;5000;2;E

    """
  stdout = """
    Implausible pack counts (5)
      line 3: B (Fardo) weighs 1401 g, but 10 x SAL weigh 1000 g
      line 5: D (Fardo) weighs 949 g, but 10 x SAL weigh 1000 g
      line 6: E (Fardo) has a count of 11, which is over 10
      line 7: F (Avulso) has a count of 1
      line 8: G (Caixa) weighs 5000 g, but 22 x SAL weigh 2200 g

    Checked 8 products, at the prices in force from 2027-01-08 on: 5 problems.

    """
  expect_report(store, stdout, exit_code: 1, options: "--max-count 10 --packaging 40")
}

test "a pack that can't be priced is listed once, and isn't compared" with scenarios {
  store = """
    pack;PALETE;Palete;;50;CAIXA
    pack;FARDO;Fardo;;6;CAIXA
    pack;CAIXA;Caixa;;4;FARDO
    pack;SOLTO;Fardo;;6;lata
    single;LATA;Lata;
    pack;VAZIO;Fardo;;0;LATA
    price;FARDO;1;19,80
    price;FARDO;2;25,00

    """
  stdout = """
    Packs that contain themselves (1)
      line 2: FARDO (Fardo) contains itself, so it isn't priced: FARDO > CAIXA > FARDO

    Other packs that can't be priced (3)
      line 1: PALETE (Palete) holds CAIXA, which can't be priced
      line 4: SOLTO (Fardo) holds lata, which isn't in the file
      line 6: VAZIO (Fardo) has a count of 0

    Checked 6 products, at the prices in force from 2027-01-08 on: 4 problems.

    """
  expect_report(store, stdout, exit_code: 1)
}
