// A whole product file, with each product's code replaced by its index in `products`.
import ./records { Count, Item, Record, Terms }

pub type Contents =
  | single
  | pack(count: Count, inner: Size)
  | unknown(code: Text)  // A pack of something that the file doesn't list.

pub data Product { line: Int, code: Text, item: Item, contents: Contents }
pub data Barcode { line: Int, product: Size, text: Text }
pub data Price { line: Int, product: Size, terms: Terms }
pub data BadLine { line: Int, reason: Text }

// Each list is in the order of the file's lines.
pub data Catalog {
  products: List<Product> = [],
  barcodes: List<Barcode> = [],
  prices: List<Price> = [],
  bad_lines: List<BadLine> = [],
}

data Entry { line: Int, record: Record }

// Where a product is in the catalog, and the line that first lists it.
data Listing { index: Size, line: Int }

// A bad line is set aside, so that one slip doesn't hide what's wrong with the rest of the store.
pub fn parse(file: [u8]) -> Catalog {
  var entries = List<Entry>(), bad_lines = List<BadLine>(), line = 0
  for bytes in (file.strip_prefix("\u{feff}") else file).split('\n') {
    line += 1
    parsed = records.parse(decode(bytes).trim()) catch e {
      bad_lines.push(BadLine { line, reason: e.reason })
      continue
    }

    if parsed is some(record) { entries.push(Entry { line, record }) }
  }

  var catalog = link(entries)
  catalog.bad_lines.append(bad_lines)
  catalog.bad_lines.sort_by(bad => bad.line)
  catalog
}

// Many Brazilian store systems still export Latin-1.
fn decode(bytes: [u8]) -> Text {
  if bytes.utf8() is some(text) { text } else { Text.from_latin1(bytes) }
}

fn list_products(entries: [Entry]) -> Map<Text, Listing> {
  var listings = Map<Text, Listing>()
  for entry in entries {
    if entry.record.fact is :single(_) | :pack(_, _, _) and not listings.has(entry.record.code) {
      listings.put(entry.record.code, Listing { index: listings.size, line: entry.line })
    }
  }

  listings
}

fn link(entries: [Entry]) -> Catalog {
  listings = list_products(entries)
  var catalog = Catalog {}, regular_price_lines = Map<(Int, Int), Int>()
  for entry in entries {
    line = entry.line
    code = entry.record.code
    listing = listings.get(code) else {
      catalog.set_aside(line, "no single or pack has the code {code}")
      continue
    }

    match entry.record.fact {
      :single(_) | :pack(_, _, _) if listing.line != line =>
        catalog.set_aside(line, "{code} is already listed on line {listing.line}")
      :single(item) => catalog.products.push(Product { line, code, item, contents: :single })
      :pack(item, count, inner_code) => {
        contents: Contents = match listings.get(inner_code) {
          some(inner) => :pack(count, inner.index)
          none => :unknown(inner_code)
        }

        catalog.products.push(Product { line, code, item, contents })
      }
      :barcode(text) => catalog.barcodes.push(Barcode { line, product: listing.index, text })
      :price(terms) => {
        if terms.promotion is none {
          first_line = regular_price_lines.get_or_insert((listing.index, terms.minimum), line)
          if first_line != line {
            catalog.set_aside(
              line,
              "{code} already has a price for that quantity on line {first_line}",
            )
            continue
          }
        }

        catalog.prices.push(Price { line, product: listing.index, terms })
      }
    }
  }

  catalog
}

fn Catalog.set_aside(edit self, line: Int, take reason: Text) {
  @bad_lines.push(BadLine { line, reason })
}
