// These tests run the real main on a simulated machine.
import tasks
import server/scenarios { CommandResult, run_command, start_command }

fn with_tool(scene: fn()) {
  scenarios.run(main, autostart: false, files: [("rice.txt", "single;RICE;Arroz\n")], scene)
}

test "a sound file, named or piped in, exits with 0" with scenarios {
  with_tool(() => {
    clean = CommandResult {
      stdout: "Checked 1 product, at the prices in force from 2027-01-08 on: 0 problems.\n",
    }

    expect run_command("rice.txt --from 2027-01-08") == clean
    expect run_command("- --from 2027-01-08", input: "single;A;Sal") == clean
  })
}

test "a file that's missing or empty exits with 2" with scenarios {
  with_tool(() => {
    expect run_command("x")
      == CommandResult { exit_code: 2, stderr: "packcheck: \"x\": no such file or folder\n" }
    expect run_command("-", input: "# nothing\n") == CommandResult {
      exit_code: 2,
      stdout: "The file has no products, so nothing was checked.\n",
    }
  })
}

test "a bad line is listed without its control characters, and exits with 2" with scenarios {
  stdout = """
    Lines that were left out (1)
      line 2: no single or pack has the code \u{fffd}[2J

    Checked 1 product, at the prices in force from 2027-01-08 on: 1 problem.

    """
  with_tool(() => {
    expect run_command("- --from 2027-01-08", input: "single;A;Sal\nprice;\u{1b}[2J;1;3")
      == CommandResult { exit_code: 2, stdout }
  })
}

test "a reader that goes away ends the tool with 141" with scenarios {
  with_tool(() => {
    process = start_command("rice.txt")
    process.close_output()
    expect process.wait_for_exit(1m) == 141
  })
}

test "a problem exits with 1" with scenarios {
  with_tool(() => {
    expect run_command("-", input: "single;A;Sal\nbarcode;A;1").exit_code == 1
  })
}

test "options set what's plausible" with scenarios {
  input = "single;A;Sal;100\npack;B;Fardo;1400;10;A"
  with_tool(() => {
    expect run_command("-", input).exit_code == 1
    expect run_command("- --packaging 40", input).exit_code == 0
    expect run_command("- --packaging 40 --max-count 9", input).exit_code == 1
    expect run_command("- --max-count 0", input).exit_code == 2
  })
}

test "--from and --until choose the days" with scenarios {
  input = "single;A;Sal\nprice;A;1;3\npromo;A;6;4;2027-01-10;2027-01-10"
  with_tool(() => {
    expect run_command("- --from 2027-01-08 --until 2027-01-09", input).exit_code == 0
    expect run_command("- --from 2027-01-10 --until 2027-01-10", input).exit_code == 1
    expect run_command("- --from 2027-01-11", input).exit_code == 0
    backwards = run_command("- --from 2027-01-11 --until 2027-01-10", input)
    expect backwards.exit_code == 2 and backwards.stderr.contains("--until is before")
  })
}

test "the check starts on the store's tomorrow, even late in the evening" with scenarios {
  with_tool(() => {
    utc_date = time.date(Clock.now() + 24h)
    _ = tasks.sleep(utc_date.start_of_day() + 1h - Clock.now())  // That's 22:00 in São Paulo.
    expect run_command("TZ=BRT3 rice.txt").stdout.contains("from {utc_date} on")
    expect run_command("TZ=UTC rice.txt").stdout.contains("from {time.date(Clock.now() + 24h)} on")
    expect run_command("TZ=Nowhere/Land rice.txt").exit_code == 2
  })
}

fn expect_problems(options: Str, input: Str, stdout: Str) {
  with_tool(() => {
    expect run_command("- {options}", input) == CommandResult { exit_code: 1, stdout }
  })
}

test "a six-pack's quantity price is doubted if it's below one can's" with scenarios {
  input = """
    single;LATA;Lata
    pack;FARDO;Fardo;;6;LATA
    price;LATA;1;3,49
    price;FARDO;1;19,80
    price;FARDO;5;3,10
    """
  stdout = """
    Implausible pack counts (1)
      line 2: FARDO (Fardo) holds 6 x LATA, but at R$ 3,10 (line 5) costs no more than one

    Checked 2 products, at the prices in force from 2027-01-08 on: 1 problem.

    """
  expect_problems("--from 2027-01-08", input, stdout)
}

test "a promotion at one can's price is doubted if one of its days is checked" with scenarios {
  input = """
    single;LATA;Lata
    pack;FARDO;Fardo;;6;LATA
    price;LATA;1;3,49
    price;FARDO;1;19,80
    promo;FARDO;1;2,99;2027-01-01;2027-01-07
    promo;FARDO;1;3,49;2027-01-31;2027-02-05
    promo;FARDO;1;3,50;2027-01-20;2027-01-21
    promo;FARDO;1;2,99;2027-02-01;2027-02-02
    promo;FARDO;1;2,99;2027-01-02;2027-01-08
    """
  stdout = """
    Implausible pack counts (2)
      line 2: FARDO (Fardo) holds 6 x LATA, but at R$ 3,49 (line 6) costs no more than one
      line 2: FARDO (Fardo) holds 6 x LATA, but at R$ 2,99 (line 9) costs no more than one

    Checked 2 products, at the prices in force from 2027-01-08 to 2027-01-31: 2 problems.

    """
  expect_problems("--from 2027-01-08 --until 2027-01-31", input, stdout)
}

test "two for the price of one is a fair offer, and three isn't" with scenarios {
  input = """
    single;LATA;Lata
    pack;DUPLA;Dupla;;2;LATA
    pack;TRIO;Trio;;3;LATA
    price;LATA;1;3,49
    price;DUPLA;1;6,90
    price;TRIO;1;10,20
    promo;DUPLA;1;3,49;2027-01-10;2027-01-12
    promo;TRIO;1;3,49;2027-01-10;2027-01-12
    """
  stdout = """
    Implausible pack counts (1)
      line 3: TRIO (Trio) holds 3 x LATA, but at R$ 3,49 (line 8) costs no more than one

    Checked 3 products, at the prices in force from 2027-01-08 on: 1 problem.

    """
  expect_problems("--from 2027-01-08", input, stdout)
}

test "a doubted offer names the outermost thing that fits, and is still compared" with scenarios {
  input = """
    single;LATA;Lata;370
    pack;FARDO;Fardo;2240;6;LATA
    pack;MEIA;Meia caixa;4500;2;FARDO
    pack;CAIXA;Caixa;20000;4;FARDO
    price;LATA;1;3,49
    price;FARDO;1;19,80
    price;MEIA;1;39,00
    price;CAIXA;1;19,80
    price;CAIXA;10;3,00
    price;MEIA;2;19,80
    price;MEIA;10;3,00
    """
  stdout = """
    Implausible pack counts (4)
      line 3: MEIA (Meia caixa) holds 12 x LATA, but at R$ 3,00 (line 11) costs no more than one
      line 4: CAIXA (Caixa) weighs 20000 g, but 4 x FARDO weigh 8960 g
      line 4: CAIXA (Caixa) holds 4 x FARDO, but at R$ 19,80 costs no more than one
      line 4: CAIXA (Caixa) holds 4 x FARDO, but at R$ 3,00 (line 9) costs no more than one

    Bulk offers dearer than loose items (1)
      line 8: CAIXA (Caixa) at R$ 19,80 for 24 units
        buying 5 to 9 costs R$ 0,82... a unit, against R$ 0,25 in 10 x MEIA (line 11)
          from 2027-01-08 on

    Checked 4 products, at the prices in force from 2027-01-08 on: 5 problems.

    """
  expect_problems("--from 2027-01-08", input, stdout)
}

test "an export that lost its prices lists each product that has a barcode" with scenarios {
  input = """
    single;LATA;Lata
    pack;FARDO;Fardo;;6;LATA
    pack;CAIXA;Caixa;;4;FARDO
    barcode;CAIXA;17890000000014
    barcode;LATA;7890000000017
    barcode;LATA;7890000000024
    """
  stdout = """
    Products that scan with no price (2)
      line 1: LATA (Lata) has a barcode, but no regular price for one
      line 3: CAIXA (Caixa) has a barcode, but no regular price for one

    Checked 3 products, at the prices in force from 2027-01-08 on: 2 problems.

    """
  expect_problems("--from 2027-01-08", input, stdout)
}

test "only a regular price for one, even of 0, lets a product ring up" with scenarios {
  input = """
    single;A;Arroz
    single;B;Feijao
    single;C;Brinde
    pack;D;Fardo;;6;D
    barcode;A;7890000000017
    barcode;B;7890000000025
    barcode;C;7890000000031
    barcode;D;7890000000017
    promo;A;1;24,90;2027-01-01;2027-12-31
    price;B;3;7,50
    price;C;1;0
    """
  stdout = """
    Bad barcodes (1)
      line 6: 7890000000025 on B (Feijao) should have the check digit 4

    Shared barcodes (1)
      7890000000017 rings up more than one product
        line 5: A (Arroz)
        line 8: D (Fardo)

    Products that scan with no price (2)
      line 1: A (Arroz) has a barcode, but no regular price for one
      line 2: B (Feijao) has a barcode, but no regular price for one

    Packs that contain themselves (1)
      line 4: D (Fardo) contains itself, so it isn't priced: D > D

    Checked 4 products, at the prices in force from 2027-01-08 on: 5 problems.

    """
  expect_problems("--from 2027-01-08", input, stdout)
}

test "a UPC-E is still a bad barcode, but the advice is its 12-digit form" with scenarios {
  input = """
    single;COLA;Cola
    barcode;COLA;04963406
    barcode;COLA;04963407
    barcode;COLA;01234531
    barcode;COLA;01234543
    barcode;COLA;04252614
    barcode;COLA;14963403
    barcode;COLA;01234565
    barcode;COLA;049000006346
    price;COLA;1;5,00
    """
  stdout = """
    Bad barcodes (6)
      line 2: 04963406 on COLA (Cola) looks like a UPC-E, so write it as 049000006346
      line 3: 04963407 on COLA (Cola) should have the check digit 0
      line 4: 01234531 on COLA (Cola) looks like a UPC-E, so write it as 012300000451
      line 5: 01234543 on COLA (Cola) looks like a UPC-E, so write it as 012340000053
      line 6: 04252614 on COLA (Cola) looks like a UPC-E, so write it as 042100005264
      line 7: 14963403 on COLA (Cola) should have the check digit 7

    Checked 1 product, at the prices in force from 2027-01-08 on: 6 problems.

    """
  expect_problems("--from 2027-01-08", input, stdout)
}
