import ./catalog as catalogs

// The report on these lines, without its summary.
fn findings(lines: [Str]) -> List<Text> {
  report = check(catalogs.parse(lines.join("\n")))
  text = report.text.lines()
  text[..text.size - 1].filter(line => not line.is_empty()).map(line => copy line)
}

test "bad and shared barcodes are listed" {
  expect findings([
    "single;CAN;Lata",
    "pack;CASE;Caixa;;24;CAN",
    "barcode;CAN;7891000100103",
    "barcode;CASE;07891000100103",
    "barcode;CAN;96385070",
    "barcode;CAN;123",
    "barcode;CASE;SEM GTIN",
  ])
    == [
      "Bad barcodes (3)",
      "  line 5: 96385070 on CAN (Lata) should have the check digit 4",
      "  line 6: 123 on CAN (Lata) doesn't have 8, 12, 13 or 14 digits",
      "  line 7: SEM GTIN on CASE (Caixa) isn't all digits",
      "Shared barcodes (1)",
      "  7891000100103 rings up more than one product",
      "    line 3: CAN (Lata)",
      "    line 4: CASE (Caixa)",
    ]
}

test "packs that can't be reduced are listed with the reason" {
  expect findings([
    "pack;A;Fardo;;6;B",
    "pack;B;Caixa;;4;A",
    "pack;C;Palete;;50;B",
    "pack;D;Fardo;;6;GONE",
    "single;CAN;Lata",
    "pack;E;Fardo;;0;CAN",
  ])
    == [
      "Packs that contain themselves (1)",
      "  line 1: A (Fardo) contains itself, so it isn't priced: A > B > A",
      "Other packs that can't be priced (3)",
      "  line 3: C (Palete) holds B, which can't be priced",
      "  line 4: D (Fardo) holds GONE, which isn't in the file",
      "  line 6: E (Fardo) has a count of 0",
    ]
}
