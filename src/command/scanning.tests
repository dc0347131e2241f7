// Bad, shared and misplaced barcodes, and products that scan with no price.
import server/scenarios
import ../main { expect_report }
import ./samples { cans_to_cases }

test "a UPC-E is still a bad barcode, but the advice is its 12-digit form" with scenarios {
  store = """
    single;COLA;Cola
    barcode;COLA;04963406
    barcode;COLA;04963407
    barcode;COLA;01234531
    barcode;COLA;01234543
    barcode;COLA;04252614
    barcode;COLA;14963403
    barcode;COLA;01234565
    barcode;COLA;049000006346
    price;COLA;1;5,00
    """
  stdout = """
    Bad barcodes (6)
      line 2: 04963406 on COLA (Cola) looks like a UPC-E, so write it as 049000006346
      line 3: 04963407 on COLA (Cola) should have the check digit 0
      line 4: 01234531 on COLA (Cola) looks like a UPC-E, so write it as 012300000451
      line 5: 01234543 on COLA (Cola) looks like a UPC-E, so write it as 012340000053
      line 6: 04252614 on COLA (Cola) looks like a UPC-E, so write it as 042100005264
      line 7: 14963403 on COLA (Cola) should have the check digit 7

    Checked 1 product, at the prices in force from 2027-01-08 on: 6 problems.

    """
  expect_report(store, stdout, exit_code: 1)
}

test "a case's barcode on a single is listed, whether or not it's shared" with scenarios {
  store = """
    single;LATA;Lata;
    pack;CAIXA;Caixa;;24;LATA
    price;LATA;1;3,49
    price;CAIXA;1;79,90
    barcode;LATA;17890000000014
    barcode;LATA;7890000000017
    barcode;LATA;07890000000017
    barcode;LATA;97890000000010
    barcode;LATA;87890000000013
    barcode;CAIXA;87890000000013
    barcode;CAIXA;27890000000011
    barcode;LATA;37890000000010

    """
  stdout = """
    Bad barcodes (1)
      line 12: 37890000000010 on LATA (Lata) should have the check digit 8

    Shared barcodes (1)
      87890000000013 rings up more than one product
        line 9: LATA (Lata)
        line 10: CAIXA (Caixa)

    Case barcodes on singles (2)
      line 5: 17890000000014 on LATA (Lata)
      line 9: 87890000000013 on LATA (Lata)

    Checked 2 products, at the prices in force from 2027-01-08 on: 4 problems.

    """
  expect_report(store, stdout, exit_code: 1)
}

test "an export that lost its prices lists each product that has a barcode" with scenarios {
  store = """
    {cans_to_cases}
    barcode;CAIXA;17890000000014
    barcode;LATA;7890000000017
    barcode;LATA;7890000000024
    """
  stdout = """
    Products that scan with no price (2)
      line 1: LATA (Lata) has a barcode, but no regular price for one
      line 3: CAIXA (Caixa) has a barcode, but no regular price for one

    Checked 3 products, at the prices in force from 2027-01-08 on: 2 problems.

    """
  expect_report(store, stdout, exit_code: 1)
}

test "only a regular price for one, even of 0, lets a product ring up" with scenarios {
  store = """
    single;A;Arroz
    single;B;Feijao
    single;C;Brinde
    pack;D;Fardo;;6;D
    barcode;A;7890000000017
    barcode;B;7890000000025
    barcode;C;7890000000031
    barcode;D;7890000000017
    promo;A;1;24,90;2027-01-01;2027-12-31
    price;B;3;7,50
    price;C;1;0
    """
  stdout = """
    Bad barcodes (1)
      line 6: 7890000000025 on B (Feijao) should have the check digit 4

    Shared barcodes (1)
      7890000000017 rings up more than one product
        line 5: A (Arroz)
        line 8: D (Fardo)

    Products that scan with no price (2)
      line 1: A (Arroz) has a barcode, but no regular price for one
      line 2: B (Feijao) has a barcode, but no regular price for one

    Packs that contain themselves (1)
      line 4: D (Fardo) contains itself, so it isn't priced: D > D

    Checked 4 products, at the prices in force from 2027-01-08 on: 5 problems.

    """
  expect_report(store, stdout, exit_code: 1)
}

test "padding hides no shared barcode, and one product may repeat its own" with scenarios {
  store = """
    single;LATA;Lata;
    pack;CAIXA;Caixa;;24;LATA
    price;LATA;1;3,49
    price;CAIXA;1;79,90
    barcode;LATA;036000291452
    barcode;CAIXA;00036000291452
    barcode;LATA;SEM GTIN
    barcode;LATA;7,89E+12
    barcode;CAIXA;123
    barcode;LATA;96385074
    barcode;LATA;0000096385074

    """
  stdout = """
    Bad barcodes (3)
      line 7: SEM GTIN on LATA (Lata) isn't all digits
      line 8: 7,89E+12 on LATA (Lata) isn't all digits
      line 9: 123 on CAIXA (Caixa) doesn't have 8, 12, 13 or 14 digits

    Shared barcodes (1)
      036000291452 rings up more than one product
        line 5: LATA (Lata)
        line 6: CAIXA (Caixa)

    Checked 2 products, at the prices in force from 2027-01-08 on: 4 problems.

    """
  expect_report(store, stdout, exit_code: 1)
}
