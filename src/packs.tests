import ./catalog

fn products_of(lines: [Str]) -> List<Product> { catalog.parse(lines.join("\n")).products }

test "counts multiply through each layer, in whatever order they're listed" {
  products = products_of([
    "pack;PALLET;;;50;CASE", "pack;SIX;;;6;CAN", "single;CAN;Lata", "pack;CASE;;;4;SIX",
  ])
  expect reduce(products).map(reduction => reduction?.units) == [1200, 6, 1, 24]
  expect reduce(products).all(reduction => reduction?.base == 2)
}

test "a pack on a loop isn't reduced, and nor is one that holds it" {
  products = products_of([
    "pack;OUT;;;2;B", "pack;A;;;1;C", "pack;B;;;1;A", "pack;C;;;1;B", "pack;SELF;;;0;SELF",
  ])
  expect reduce(products).all(reduction => reduction is none)
  expect nesting.loops(products) == [[1, 3, 2], [4]]
  expect obstacles(products, reduce(products))
    == [(0, :holds_unreduced(2)), (1, :on_loop), (2, :on_loop), (3, :on_loop), (4, :on_loop)]
}

test "a pack that's empty, too large to count or of an unknown product isn't reduced" {
  products = products_of([
    "single;CAN;Lata",
    "pack;EMPTY;;;0;CAN",
    "pack;HUGE;;;9223372036854775807;CAN",
    "pack;HUGER;;;2;HUGE",
    "pack;LOST;;;6;GONE",
  ])

  expect obstacles(products, reduce(products))
    == [(1, :empty), (3, :too_many_units), (4, :unknown_contents("GONE"))]
}

test "every way to nest five products agrees with opening them by hand" {
  for shape in 0..6.pow(5) {
    // Five stands for a single, and a lower number for the product that a pack holds.
    holds = List.filled_by(5, at => shape / 6.pow(at) % 6)
    products = List.filled_by(5, at => Product {
      line: at + 1,
      code: "",
      item: records.Item { name: "", grams: none },
      contents: if holds[at] == 5 { :single } else { :pack(at + 2, holds[at]) },
    })

    reductions = reduce(products)
    found_loops = nesting.loops(products)
    for outer in 0..5 {
      var at = outer, units = 1, contains_itself = false
      for _ in 0..5 {
        if holds[at] == 5 { break }
        units *= at + 2
        at = holds[at]
        if at == outer { contains_itself = true }
      }

      expect reductions[outer].map(found => (Int(found.base), Int(found.units)))
        == if holds[at] == 5 { (at, units) } else { none }
      expect found_loops.count(members => members.has(outer)) == if contains_itself { 1 } else { 0 }
    }
  }
}

test "each loop is listed once, however many there are" (sizes: List<u8>) {
  var lines = List<Text>(), expected = List<List<Size>>()
  for drawn in sizes {
    first = lines.size
    size = Int(drawn) % 4 + 1
    for at in 0..size {
      lines.push("pack;{first + at};;;2;{first + (at + 1) % size}")
    }

    expected.push(List.filled_by(size, at => Size(first + at)))
  }

  expect nesting.loops(catalog.parse(lines.join("\n")).products) == expected
}
