// These tests run the real main on a simulated machine. This file has the command line and the exit
// codes, and command/ has a file for each group of rules.
import tasks
import server/scenarios { CommandResult, read_file, run_command, start_command, write_file }

pub fn with_tool(scene: fn()) {
  scenarios.run(main, autostart: false, files: [("rice.txt", "single;RICE;Arroz\n")], scene)
}

// Checks the store from January 8, 2027, both as a named file and piped in.
pub fn expect_report(store: Str, stdout: Str, exit_code: u8 = 0, options: Str = "") {
  expect_run(store, options, CommandResult { exit_code, stdout }, none)
}

pub fn expect_run(store: Str, options: Str, expected: CommandResult, new_file: Str?) {
  (file, input) = each(("store.txt", ""), ("-", store))
  with_tool(() => {
    write_file("store.txt", store)
    expect run_command("{file} --from 2027-01-08 {options}", input) == expected
    expect read_file("store.txt") == store
    expect read_file("new.txt") == new_file
  })
}

test "a sound file, named or piped in, exits with 0" with scenarios {
  with_tool(() => {
    clean = CommandResult {
      stdout: "Checked 1 product, at the prices in force from 2027-01-08 on: 0 problems.\n",
    }

    expect run_command("rice.txt --from 2027-01-08") == clean
    expect run_command("- --from 2027-01-08", input: "single;A;Sal") == clean
  })
}

test "a file that's missing or empty exits with 2" with scenarios {
  with_tool(() => {
    expect run_command("x")
      == CommandResult { exit_code: 2, stderr: "packcheck: \"x\": no such file or folder\n" }
    expect run_command("-", input: "# nothing\n") == CommandResult {
      exit_code: 2,
      stdout: "The file has no products, so nothing was checked.\n",
    }
  })
}

test "a reader that goes away ends the tool with 141" with scenarios {
  with_tool(() => {
    process = start_command("rice.txt")
    process.close_output()
    expect process.wait_for_exit(1m) == 141
  })
}

test "a problem exits with 1" with scenarios {
  with_tool(() => {
    expect run_command("-", input: "single;A;Sal\nbarcode;A;1").exit_code == 1
  })
}

test "--from and --until choose the days" with scenarios {
  input = "single;A;Sal\nprice;A;1;3\npromo;A;6;4;2027-01-10;2027-01-10"
  with_tool(() => {
    expect run_command("- --from 2027-01-08 --until 2027-01-09", input).exit_code == 0
    expect run_command("- --from 2027-01-10 --until 2027-01-10", input).exit_code == 1
    expect run_command("- --from 2027-01-11", input).exit_code == 0
    backwards = run_command("- --from 2027-01-11 --until 2027-01-10", input)
    expect backwards.exit_code == 2 and backwards.stderr.contains("--until is before")
  })
}

test "the check starts on the store's tomorrow, even late in the evening" with scenarios {
  with_tool(() => {
    utc_date = time.date(Clock.now() + 24h)
    _ = tasks.sleep(utc_date.start_of_day() + 1h - Clock.now())  // That's 22:00 in São Paulo.
    expect run_command("TZ=BRT3 rice.txt").stdout.contains("from {utc_date} on")
    expect run_command("TZ=UTC rice.txt").stdout.contains("from {time.date(Clock.now() + 24h)} on")
    expect run_command("TZ=Nowhere/Land rice.txt").exit_code == 2
  })
}

// Runs the tool on store.txt, which has to be left as it was, and returns the new file's text.
fn expect_repriced(options: Str, store: Str, expected: CommandResult) -> Text? {
  write_file("store.txt", store)
  expect run_command("store.txt --reprice new.txt --from 2027-01-08 {options}".trim()) == expected
  expect read_file("store.txt") == store
  read_file("new.txt")
}

test "--reprice writes a corrected copy, and never overwrites a file" with scenarios {
  store = """
    single;LATA;Lata;
    pack;FARDO;Fardo;;6;LATA
    pack;CAIXA;Caixa;;4;FARDO
    price;LATA;1;3,49
    price;LATA;12;3,25
    price;FARDO;1;19,80
    price;CAIXA;1;79,00

    """
  stdout = """
    New prices (2)
      line 7: CAIXA (Caixa) at R$ 78,00 buying 1 or more (was R$ 79,00)
      line 8: FARDO (Fardo) at R$ 19,50 buying 2 or more (was R$ 19,80)

    Checked 3 products, at the prices in force from 2027-01-08 on: 0 problems.

    """
  with_tool(() => {
    expect expect_repriced("", store, CommandResult { stdout })
      == store.replace("79,00", "78,00") + "price;FARDO;2;19,50\n"
    expect run_command("{each("new.txt", "store.txt", "-")} --reprice store.txt --from 2027-01-08")
      == CommandResult {
        exit_code: 2,
        stderr: "packcheck: nothing was written: \"store.txt\": it already exists\n",
      }

    expect read_file("store.txt") == store
  })
}

test "each size is repriced from the new price of the one below it" with scenarios {
  input = """
    single;SUCO;Suco;
    pack;P4;Suco com 4;;4;SUCO
    pack;P7;Suco com 7;;7;SUCO
    pack;P70;Suco com 70;;10;P7
    price;P70;1;174,82
    price;P7;1;17,60
    price;P4;1;9,99
    price;SUCO;1;2,60
    price;SUCO;3;2,70
    """
  stdout = """
    New prices (3)
      line 5: P70 (Suco com 70) at R$ 174,80 buying 1 or more (was R$ 174,82)
      line 6: P7 (Suco com 7) at R$ 17,48 buying 1 or more (was R$ 17,60)
      line 9: SUCO (Suco) at R$ 2,60 buying 3 or more (was R$ 2,70)

    Checked 4 products, at the prices in force from 2027-01-08 on: 0 problems.

    """
  with_tool(() => {
    expect run_command("- --reprice new.txt --from 2027-01-08", input) == CommandResult { stdout }
    expect read_file("new.txt")
      == input.replace("174,82", "174,80").replace("17,60", "17,48").replace("2,70", "2,60\n")
  })
}

test "promotions are added for the checked days" with scenarios {
  store = """
    single;LATA;Lata;
    pack;FARDO;Fardo;;6;LATA
    pack;CAIXA;Caixa;;4;FARDO
    price;LATA;1;3,49
    price;LATA;12;3,25
    price;FARDO;1;19,80
    price;CAIXA;1;76,80
    promo;LATA;1;2,99;2027-01-05;2027-01-10
    promo;LATA;1;2,99;2027-01-11;2027-01-12
    promo;CAIXA;1;74,00;2027-01-08;2027-01-09
    promo;FARDO;1;17,40;2027-01-20;2027-01-31

    """
  stdout = """
    New prices (7)
      line 12: LATA (Lata) at R$ 2,99 buying 12 or more (was R$ 3,25) from 2027-01-08 to 2027-01-12
      line 13: FARDO (Fardo) at R$ 19,50 buying 2 or more (was R$ 19,80)
      line 14: FARDO (Fardo) at R$ 17,94 buying 1 or more (was R$ 19,80) from 2027-01-08 to 2027-01-12
      line 15: FARDO (Fardo) at R$ 17,94 buying 2 or more (was R$ 19,80) from 2027-01-08 to 2027-01-12
      line 16: FARDO (Fardo) at R$ 17,40 buying 2 or more (was R$ 17,40) from 2027-01-20 to 2027-01-31
      line 17: CAIXA (Caixa) at R$ 71,76 buying 1 or more (was R$ 76,80) from 2027-01-08 to 2027-01-12
      line 18: CAIXA (Caixa) at R$ 69,60 buying 1 or more (was R$ 76,80) on 2027-01-20

    Checked 3 products, at the prices in force from 2027-01-08 to 2027-01-20: 0 problems.

    """
  added = """
    promo;LATA;12;2,99;2027-01-08;2027-01-12
    price;FARDO;2;19,50
    promo;FARDO;1;17,94;2027-01-08;2027-01-12
    promo;FARDO;2;17,94;2027-01-08;2027-01-12
    promo;FARDO;2;17,40;2027-01-20;2027-01-31
    promo;CAIXA;1;71,76;2027-01-08;2027-01-12
    promo;CAIXA;1;69,60;2027-01-20;2027-01-20

    """
  with_tool(() => {
    expect expect_repriced("--until 2027-01-20", store, CommandResult { stdout }) == store + added
  })
}

const suspect_store = """
  single;OLEO;Óleo;850
  pack;OLEO-CX;Caixa de óleo;17400;12;OLEO
  price;OLEO;1;7,00
  price;OLEO-CX;1;90,00
  single;SAL;Sal;
  pack;SAL-FD;Fardo de sal;;10;SAL
  price;SAL;1;1,40
  price;SAL-FD;1;20,00
  price;SAL-FD;5;20,01
  single;BALA;Bala;
  pack;BALA-3;Bala com 3;;3;BALA
  price;BALA;1;3,00
  price;BALA-3;1;3,60
  promo;BALA;1;1,00;2027-01-09;2027-01-09
  single;CAFE;Café;
  pack;CAFE-CX;Caixa de café;;10;CAFE
  price;CAFE;1;14,00
  price;CAFE-CX;1;200,00

  """

test "a family is left alone for the first reason that applies" with scenarios {
  stdout = """
    New prices (1)
      line 18: CAFE-CX (Caixa de café) at R$ 140,00 buying 1 or more (was R$ 200,00)

    Not repriced (3)
      line 1: OLEO (Óleo) and its packs: a pack is doubted
      line 5: SAL (Sal) and its packs: a price would fall by over 30%
      line 10: BALA (Bala) and its packs: a pack would be doubted

    Implausible pack counts (1)
      line 2: OLEO-CX (Caixa de óleo) weighs 17400 g, but 12 x OLEO weigh 10200 g

    Bulk offers dearer than loose items (4)
      line 4: OLEO-CX (Caixa de óleo) at R$ 90,00 for 12 units
        buying 1 or more costs R$ 7,50 a unit, against R$ 7,00 in 1 x OLEO (line 3)
          from 2027-01-08 on
      line 8: SAL-FD (Fardo de sal) at R$ 20,00 for 10 units
        buying 1 to 4 costs R$ 2,00 a unit, against R$ 1,40 in 1 x SAL (line 7)
          from 2027-01-08 on
      line 9: SAL-FD (Fardo de sal) at R$ 20,01 for 10 units
        buying 5 or more costs R$ 2,00... a unit, against R$ 1,40 in 1 x SAL (line 7)
          from 2027-01-08 on
        buying 5 or more costs R$ 2,001 a unit, against R$ 2,00 in 1 x SAL-FD (line 8)
          from 2027-01-08 on
      line 13: BALA-3 (Bala com 3) at R$ 3,60 for 3 units
        buying 1 or more costs R$ 1,20 a unit, against R$ 1,00 in 1 x BALA (line 14)
          on 2027-01-09

    Checked 8 products, at the prices in force from 2027-01-08 on: 5 problems.

    """
  with_tool(() => {
    expect expect_repriced("", suspect_store, CommandResult { exit_code: 1, stdout })
      == suspect_store.replace("200,00", "140,00")
  })
}

test "--max-cut sets how far a price may fall, from 0 to 100" with scenarios {
  stdout = """
    New prices (3)
      line 8: SAL-FD (Fardo de sal) at R$ 14,00 buying 1 or more (was R$ 20,00)
      line 9: SAL-FD (Fardo de sal) at R$ 14,00 buying 5 or more (was R$ 20,01)
      line 18: CAFE-CX (Caixa de café) at R$ 140,00 buying 1 or more (was R$ 200,00)

    Not repriced (2)
      line 1: OLEO (Óleo) and its packs: a pack is doubted
      line 10: BALA (Bala) and its packs: a pack would be doubted

    Implausible pack counts (1)
      line 2: OLEO-CX (Caixa de óleo) weighs 17400 g, but 12 x OLEO weigh 10200 g

    Bulk offers dearer than loose items (2)
      line 4: OLEO-CX (Caixa de óleo) at R$ 90,00 for 12 units
        buying 1 or more costs R$ 7,50 a unit, against R$ 7,00 in 1 x OLEO (line 3)
          from 2027-01-08 on
      line 13: BALA-3 (Bala com 3) at R$ 3,60 for 3 units
        buying 1 or more costs R$ 1,20 a unit, against R$ 1,00 in 1 x BALA (line 14)
          on 2027-01-09

    Checked 8 products, at the prices in force from 2027-01-08 on: 3 problems.

    """
  with_tool(() => {
    _ = expect_repriced("--max-cut 31", suspect_store, CommandResult { exit_code: 1, stdout })
    expect run_command("store.txt --reprice a --max-cut 0").stdout.contains("fall by over 0%")
    expect run_command("store.txt --reprice b --max-cut 100").exit_code == 1
    expect run_command("store.txt --reprice c --max-cut={each("101", "-1")}").exit_code == 2
    expect read_file("c") is none
  })
}

test "--nines writes and prints a new price that ends in 9" with scenarios {
  store = """
    single;LATA;Lata;
    pack;FARDO;Fardo;;6;LATA
    pack;CAIXA;Caixa;;4;FARDO
    price;LATA;1;3,49
    price;LATA;12;3,25
    price;FARDO;1;19,80
    price;CAIXA;1;76,80

    """
  stdout = """
    New prices (1)
      line 8: FARDO (Fardo) at R$ 19,49 buying 2 or more (was R$ 19,80)

    Checked 3 products, at the prices in force from 2027-01-08 on: 0 problems.

    """
  with_tool(() => {
    expect expect_repriced("--nines", store, CommandResult { stdout })
      == store + "price;FARDO;2;19,49\n"
  })
}

test "higher quantities and larger packs start from the moved price" with scenarios {
  store = """
    single;LATA;Lata;
    pack;FARDO;Fardo;;6;LATA
    pack;CAIXA;Caixa;;10;FARDO
    price;LATA;1;3,00
    price;FARDO;1;19,80
    price;FARDO;5;18,00
    price;CAIXA;1;180,00

    """
  stdout = """
    New prices (3)
      line 5: FARDO (Fardo) at R$ 17,99 buying 1 or more (was R$ 19,80)
      line 6: FARDO (Fardo) at R$ 17,99 buying 5 or more (was R$ 18,00)
      line 7: CAIXA (Caixa) at R$ 179,89 buying 1 or more (was R$ 180,00)

    Checked 3 products, at the prices in force from 2027-01-08 on: 0 problems.

    """
  with_tool(() => {
    expect expect_repriced("--nines", store, CommandResult { stdout })
      == store.replace("19,80", "17,99").replace("18,00", "17,99").replace("180,00", "179,89")
    expect run_command("new.txt --reprice again.txt --nines --from 2027-01-08") == CommandResult {
      stdout: "Checked 3 products, at the prices in force from 2027-01-08 on: 0 problems.\n",
    }

    expect read_file("again.txt") == read_file("new.txt")
  })
}

test "a price halfway between two nines takes the lower, and a nine stays" with scenarios {
  store = """
    single;SUCO;Suco;
    pack;TRIO;Suco com 3;;3;SUCO
    price;SUCO;1;2,98
    price;SUCO;12;2,97
    price;TRIO;1;9,20
    single;CHA;Chá;
    pack;CHA-3;Chá com 3;;3;CHA
    price;CHA;1;2,33
    price;CHA-3;1;7,10

    """
  stdout = """
    New prices (2)
      line 5: TRIO (Suco com 3) at R$ 8,89 buying 1 or more (was R$ 9,20)
      line 9: CHA-3 (Chá com 3) at R$ 6,99 buying 1 or more (was R$ 7,10)

    Checked 4 products, at the prices in force from 2027-01-08 on: 0 problems.

    """
  with_tool(() => {
    expect expect_repriced("--nines", store, CommandResult { stdout })
      == store.replace("9,20", "8,89").replace("7,10", "6,99")
  })
}

test "consecutive days with the same moved price share a line" with scenarios {
  store = """
    single;SUCO;Suco;
    pack;TRIO;Suco com 3;;3;SUCO
    price;SUCO;1;3,20
    price;TRIO;1;9,50
    promo;SUCO;1;2,98;2027-01-10;2027-01-11
    promo;SUCO;1;2,97;2027-01-12;2027-01-13
    promo;SUCO;1;3,00;2027-01-14;2027-01-14

    """
  stdout = """
    New prices (2)
      line 8: TRIO (Suco com 3) at R$ 8,89 buying 1 or more (was R$ 9,50) from 2027-01-10 to 2027-01-13
      line 9: TRIO (Suco com 3) at R$ 8,99 buying 1 or more (was R$ 9,50) on 2027-01-14

    Checked 2 products, at the prices in force from 2027-01-08 on: 0 problems.

    """
  with_tool(() => {
    expect expect_repriced("--nines", store, CommandResult { stdout })
      == store
        + "promo;TRIO;1;8,89;2027-01-10;2027-01-13\npromo;TRIO;1;8,99;2027-01-14;2027-01-14\n"
  })
}

test "a moved price can be too deep a cut, or be doubted" with scenarios {
  store = """
    single;CAFE;Café;
    pack;CAFE-CX;Caixa de café;;10;CAFE
    price;CAFE;1;14,00
    price;CAFE-CX;1;200,00
    single;BALA;Bala;
    pack;BALA-3;Bala com 3;;3;BALA
    price;BALA;1;2,99
    price;BALA-3;1;3,60
    promo;BALA;1;1,00;2027-01-09;2027-01-09

    """
  stdout = """
    Not repriced (2)
      line 1: CAFE (Café) and its packs: a price would fall by over 30%
      line 5: BALA (Bala) and its packs: a pack would be doubted

    Bulk offers dearer than loose items (2)
      line 4: CAFE-CX (Caixa de café) at R$ 200,00 for 10 units
        buying 1 or more costs R$ 20,00 a unit, against R$ 14,00 in 1 x CAFE (line 3)
          from 2027-01-08 on
      line 8: BALA-3 (Bala com 3) at R$ 3,60 for 3 units
        buying 1 or more costs R$ 1,20 a unit, against R$ 1,00 in 1 x BALA (line 9)
          on 2027-01-09

    Checked 4 products, at the prices in force from 2027-01-08 on: 2 problems.

    """
  with_tool(() => {
    expect expect_repriced("--nines", store, CommandResult { exit_code: 1, stdout }) == store
  })
}

test "a new price below 9 centavos isn't moved" with scenarios {
  store = """
    single;SACO;Sacola;
    price;SACO;1;0,04
    price;SACO;100;0,05
    single;COPO;Copo;
    price;COPO;1;0,10
    price;COPO;50;0,12

    """
  stdout = """
    New prices (2)
      line 3: SACO (Sacola) at R$ 0,04 buying 100 or more (was R$ 0,05)
      line 6: COPO (Copo) at R$ 0,09 buying 50 or more (was R$ 0,12)

    Checked 2 products, at the prices in force from 2027-01-08 on: 0 problems.

    """
  with_tool(() => {
    expect expect_repriced("--nines", store, CommandResult { stdout })
      == store.replace("0,05", "0,04").replace("0,12", "0,09")
  })
}

test "--nines does nothing without --reprice" with scenarios {
  store = """
    single;LATA;Lata;
    pack;FARDO;Fardo;;6;LATA
    pack;CAIXA;Caixa;;4;FARDO
    price;LATA;1;3,49
    price;LATA;12;3,25
    price;FARDO;1;19,80
    price;CAIXA;1;76,80

    """
  stdout = """
    Bulk offers dearer than loose items (1)
      line 6: FARDO (Fardo) at R$ 19,80 for 6 units
        buying 2 or more costs R$ 3,30 a unit, against R$ 3,25 in 12 x LATA (line 5)
          from 2027-01-08 on

    Checked 3 products, at the prices in force from 2027-01-08 on: 1 problem.

    """
  expect_report(store, stdout, exit_code: 1, options: "--nines")
}

test "a pack at a third of the unit price keeps its family from being repriced" with scenarios {
  store = """
    single;LATA;Lata;
    pack;FARDO;Fardo;;6;LATA
    pack;CAIXA;Caixa;;24;LATA
    price;FARDO;1;18,00
    price;LATA;1;3,00
    price;CAIXA;1;73,00
    promo;CAIXA;1;24,00;2027-01-10;2027-01-10
    promo;CAIXA;1;24,01;2027-01-11;2027-01-11
    promo;CAIXA;1;3,00;2027-01-12;2027-01-12
    promo;CAIXA;1;5,00;2027-01-01;2027-01-07

    """
  stdout = """
    Not repriced (1)
      line 1: LATA (Lata) and its packs: a pack is doubted

    Implausible pack counts (2)
      line 3: CAIXA (Caixa) holds 24 x LATA, but at R$ 3,00 (line 9) costs no more than one
      line 3: CAIXA (Caixa) at R$ 24,00 (line 7) has at most a third of the unit price of FARDO (line 4)

    Bulk offers dearer than loose items (1)
      line 6: CAIXA (Caixa) at R$ 73,00 for 24 units
        buying 1 or more costs R$ 3,04... a unit, against R$ 3,00 in 1 x FARDO (line 4)
          from 2027-01-08 to 2027-01-09, and from 2027-01-13 on
        buying 1 or more costs R$ 3,04... a unit, against R$ 3,00 in 1 x LATA (line 5)
          from 2027-01-08 to 2027-01-09, and from 2027-01-13 on

    Checked 3 products, at the prices in force from 2027-01-08 on: 3 problems.

    """
  with_tool(() => {
    expect expect_repriced("", store, CommandResult { exit_code: 1, stdout }) == store
  })
}

test "a dearer promotion isn't repriced, and is listed by the new file's prices" with scenarios {
  store = """
    single;LATA;Lata;
    pack;FARDO;Fardo;;6;LATA
    price;LATA;1;3,00
    price;FARDO;1;19,80
    promo;FARDO;1;19,00;2027-01-10;2027-01-12
    promo;LATA;1;29,90;2027-01-20;2027-01-20

    """
  stdout = """
    New prices (2)
      line 4: FARDO (Fardo) at R$ 18,00 buying 1 or more (was R$ 19,80)
      line 7: FARDO (Fardo) at R$ 18,00 buying 1 or more (was R$ 19,00) from 2027-01-10 to 2027-01-12

    Promotions dearer than the regular price (1)
      line 6: LATA (Lata) at R$ 29,90, against R$ 3,00 (line 3)

    Checked 2 products, at the prices in force from 2027-01-08 on: 1 problem.

    """
  with_tool(() => {
    expect expect_repriced("", store, CommandResult { exit_code: 1, stdout })
      == store.replace("19,80", "18,00") + "promo;FARDO;1;18,00;2027-01-10;2027-01-12\n"
  })
}

const store_with_later_promotions = """
  single;LATA;Lata;
  pack;FARDO;Fardo;;6;LATA
  pack;CAIXA;Caixa;;4;FARDO
  price;LATA;1;3,49
  price;LATA;12;3,25
  price;FARDO;1;19,80
  price;CAIXA;1;76,80
  promo;FARDO;1;17,40;2027-01-15;2027-01-17
  promo;FARDO;1;19,50;2027-01-20;2027-01-21
  promo;FARDO;1;16,00;2027-01-01;2027-01-07

  """

test "a new regular price doesn't take a promotion away after --until" with scenarios {
  store = store_with_later_promotions
  stdout = """
    New prices (2)
      line 11: FARDO (Fardo) at R$ 19,50 buying 2 or more (was R$ 19,80)
      line 12: FARDO (Fardo) at R$ 17,40 buying 2 or more (was R$ 17,40) from 2027-01-15 to 2027-01-17

    Checked 3 products, at the prices in force on 2027-01-08: 0 problems.

    """
  with_tool(() => {
    expect expect_repriced("--until 2027-01-08", store, CommandResult { stdout })
      == store + "price;FARDO;2;19,50\npromo;FARDO;2;17,40;2027-01-15;2027-01-17\n"
  })
}

test "a promotion that's kept after --until ends in 9, and shares a line" with scenarios {
  store = store_with_later_promotions
  stdout = """
    New prices (3)
      line 11: FARDO (Fardo) at R$ 19,49 buying 2 or more (was R$ 19,80)
      line 12: FARDO (Fardo) at R$ 17,39 buying 2 or more (was R$ 17,40) from 2027-01-15 to 2027-01-17
      line 13: CAIXA (Caixa) at R$ 69,49 buying 1 or more (was R$ 76,80) on 2027-01-15

    Checked 3 products, at the prices in force from 2027-01-08 to 2027-01-15: 0 problems.

    """
  added = """
    price;FARDO;2;19,49
    promo;FARDO;2;17,39;2027-01-15;2027-01-17
    promo;CAIXA;1;69,49;2027-01-15;2027-01-15

    """
  with_tool(() => {
    expect expect_repriced("--nines --until 2027-01-15", store, CommandResult { stdout })
      == store + added
  })
}

const incomplete = "packcheck: nothing was written, since the check is incomplete\n"

test "an incomplete check gets the usual report, and nothing is written" with scenarios {
  store = """
    single;LATA;Lata;
    pack;FARDO;Fardo;;6;LATA
    price;LATA;1;3,00
    price;FARDO;1;19,80
    price;LTA;6;2,90

    """
  stdout = """
    Lines that were left out (1)
      line 5: no single or pack has the code LTA

    Bulk offers dearer than loose items (1)
      line 4: FARDO (Fardo) at R$ 19,80 for 6 units
        buying 1 or more costs R$ 3,30 a unit, against R$ 3,00 in 1 x LATA (line 3)
          from 2027-01-08 on

    Checked 2 products, at the prices in force from 2027-01-08 on: 2 problems.

    """
  with_tool(() => {
    result = CommandResult { exit_code: 2, stdout, stderr: incomplete }
    expect expect_repriced("", store, result) is none
    empty = CommandResult {
      ..result,
      stdout: "The file has no products, so nothing was checked.\n",
    }

    expect expect_repriced("", "", empty) is none
  })
}

test "a file with no dearer offer on the checked days is copied exactly" with scenarios {
  store = """
    single;LATA;Lata;
    pack;FARDO;Fardo;;6;LATA
    price;LATA;1;3,00
    price;FARDO;1;19,80
    promo;FARDO;1;18,00;2027-01-01;2027-01-31

    """
  stdout = "Checked 2 products, at the prices in force from 2027-01-08 to 2027-01-31: 0 problems.\n"
  with_tool(() => {
    expect expect_repriced("--until 2027-01-31", store, CommandResult { stdout }) == store
  })
}

const dearer_store = "single;A;Sal\nprice;A;1;3\nprice;A;6;3,10\n"

fn files_on_disk() -> List<Text> {
  var names = List<Text>()
  scenarios.main_host().edit_disk(disk => { names = disk.files.keys() })
  names.sorted()
}

test "a file that can't be written is named, and nothing is left of it" with scenarios {
  with_tool(() => {
    before = files_on_disk()
    scenarios.set_disk_fault(each(:full, :error, :error_after(1)))
    result = run_command("- --reprice new.txt", input: dearer_store)
    expect result.exit_code == 2 and result.stdout == "" and result.stderr.contains("new.txt")
    expect files_on_disk() == before
  })
}

test "of two runs that write the same file, one is refused" with scenarios {
  with_tool(() => {
    write_file("store.txt", dearer_store)
    scenarios.check_concurrent("store.txt --reprice new.txt", "rice.txt --reprice new.txt")
  })
}

test "a kill or a power cut leaves all of the new file or none" with scenarios {
  with_tool(() => {
    write_file("store.txt", dearer_store)
    scenarios.check_all_or_nothing("store.txt --reprice new.txt")
  })
}

const readme: [u8] = embed "../README.md"
const example: [u8] = embed "../examples/cans.txt"

fn expect_in_readme(text: Str) {
  block = text.lines().map(line => copy "    {line}".trim_end()).join("\n")
  expect readme.contains("\n\n{block}\n\n")
}

test "the example in README.md runs as it's shown" with scenarios {
  expect_in_readme(example.utf8_lossy())
  with_tool(() => {
    write_file("examples/cans.txt", example)
    checking = "examples/cans.txt --from 2027-01-08"
    expect_in_readme("$ tmp/main {checking}\n{run_command(checking).stdout}")

    repricing = "{checking} --reprice new.txt"
    printed = run_command(repricing).stdout
    new_file = read_file("new.txt") else panic("it was written")
    added = new_file.lines().last() else panic("it has lines")
    expect_in_readme("$ tmp/main {repricing}\n{printed}$ tail -n 1 new.txt\n{added}")
  })
}
