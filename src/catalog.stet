// A whole product file, with each product's code replaced by its index in `products`.
part proofs/catalog

import ./lines { is_joined_midway }
import ./money { Centavos }
import ./records { Count, Item, Record, Terms }

pub type Contents =
  | single
  | pack(count: Count, inner: Size)
  | unknown(code: Text)  // A pack of something that the file doesn't list.

pub data Product { line: Int, code: Text, item: Item, contents: Contents }
pub data Barcode { line: Int, product: Size, text: Text }
pub data Price { line: Int, product: Size, terms: Terms }
pub data BadLine { line: Int, reason: Text }

// Each list is in the order of the file's lines.
pub data Catalog {
  products: List<Product> = [],
  barcodes: List<Barcode> = [],
  prices: List<Price> = [],
  bad_lines: List<BadLine> = [],
}

data Entry { line: Int, record: Record }

// Where a product is in the catalog, and the line that first lists it.
data Listing { index: Size, line: Int }

pub spec fn Catalog.has_left_out(self, line: Int) -> Bool {
  any bad in @bad_lines { bad.line == line }
}

// The catalog has all that the record says, for the product that it names.
pub spec fn Catalog.has_record(self, line: Int, record: Record) -> Bool {
  match record.fact {
    :single(item) => any product in @products {
      product.line == line
        and product.code == record.code
        and product.item == item
        and product.contents == :single
    }
    :pack(item, count, inner_code) => any product in @products {
      product.line == line
        and product.code == record.code
        and product.item == item
        and is_pack_of(@products, product.contents, count, inner_code)
    }
    :barcode(text) => any barcode in @barcodes {
      barcode.line == line
        and barcode.text == text
        and has_code(@products, barcode.product, record.code)
    }
    :price(terms) => any price in @prices {
      price.line == line
        and price.terms == terms
        and has_code(@products, price.product, record.code)
    }
  }
}

pub spec fn is_pack_of(products: [Product], contents: Contents, count: Int, code: Str) -> Bool {
  match contents {
    :single => false
    :pack(held, inner) => held == count and has_code(products, inner, code)
    :unknown(missing) => missing == code and every product in products { product.code != code }
  }
}

pub spec fn has_code(products: [Product], index: Int, code: Str) -> Bool {
  0 <= index < products.size and products[index].code == code
}

pub spec fn Catalog.has_price_for_one(self, product: Int) -> Bool {
  any price in @prices {
    price.product == product and price.terms.minimum == 1 and price.terms.promotion is none
  }
}

// It's the only regular price that its product has for a quantity of one.
pub spec fn is_price_of_one(prices: [Price], price: Price) -> Bool {
  prices.has(price) and every other in prices {
    (other.product == price.product and other.terms.minimum == 1 and other.terms.promotion is none)
      == (other == price)
  }
}

pub fn Catalog.is_complete(self) -> Bool { @bad_lines.is_empty() and not @products.is_empty() }

pub fn Catalog.regular_prices_for_one(self) -> List<Centavos?> {
  claim result.size == @products.size
  claim every at in 0..@products.size { (result[at] is not none) == @has_price_for_one(at) }
  claim every price in @prices {
    if is_price_of_one(@prices, price) { result[price.product] == price.terms.centavos }
  }

  var prices = List<Centavos?>.filled(@products.size, none)
  for done, price in @prices {
    invariant every earlier in @prices[..done] {
      if is_price_of_one(@prices, earlier) {
        earlier.product < prices.size and prices[earlier.product] == earlier.terms.centavos
      }
    }

    if price.terms.minimum == 1 and price.terms.promotion is none {
      prices[price.product] = price.terms.centavos
    }
  }

  prices
}

pub spec fn lines_of(file: [u8]) -> List<List<u8>> { file.parts('\n') }

// A bad line is set aside, so that one slip doesn't hide what's wrong with the rest of the store.
pub fn parse(file: [u8]) -> Catalog {
  // Each line is listed as left out, or else it was read, and any record on it is in the catalog.
  claim every at, bytes in lines_of(file) {
    result.has_left_out(at + 1)
      or (records.parse(bytes) returns parsed
        and if parsed is some(record) { result.has_record(at + 1, record) } else { true })
  }

  // A line that may hide another export's first record is always listed.
  claim every at, bytes in lines_of(file) {
    if is_joined_midway(bytes) { result.has_left_out(at + 1) }
  }

  (entries, bad_lines) = read_lines(file)
  var catalog = link(entries)
  catalog.bad_lines.append(bad_lines)
  catalog.bad_lines.sort_by(bad => bad.line)
  catalog
}

fn read_lines(file: [u8]) -> (List<Entry>, List<BadLine>) {
  claim are_in_order(result.0)
  claim every at, bytes in lines_of(file) { is_read(result.0, result.1, at + 1, bytes) }

  var entries = List<Entry>(), bad_lines = List<BadLine>(), line = 0
  for bytes in file.split('\n') {
    invariant 0 <= line <= lines_of(file).size and _rest.remaining() == lines_of(file)[line..]
    invariant are_in_order(entries) and every entry in entries { entry.line <= line }

    line += 1
    parsed = records.parse(bytes) catch e {
      bad_lines.push(BadLine { line, reason: e.reason })
      continue
    }

    if parsed is some(record) { entries.push(Entry { line, record }) }
  }

  (entries, bad_lines)
}

spec fn is_read(entries: [Entry], bad_lines: [BadLine], line: Int, bytes: [u8]) -> Bool {
  (any bad in bad_lines { bad.line == line })
    or (records.parse(bytes) returns parsed
      and not is_joined_midway(bytes)
      and if parsed is some(record) {
        any entry in entries { entry.line == line and entry.record == record }
      } else {
        true
      })
}

fn list_products(entries: [Entry]) -> Map<Text, Listing> {
  proved require are_in_order(entries)
  claim are_listings(result, entries)

  var listings = Map<Text, Listing>()
  for done, entry in entries {
    invariant are_listings(listings, entries[..done])

    if entry.record.fact is :single(_) | :pack(_, _, _) and not listings.has(entry.record.code) {
      listings.put(entry.record.code, Listing { index: listings.size, line: entry.line })
    }
  }

  listings
}

fn link(entries: [Entry]) -> Catalog {
  proved require are_in_order(entries)
  claim every entry in entries {
    result.has_left_out(entry.line) or result.has_record(entry.line, entry.record)
  }

  listings = list_products(entries)
  var catalog = Catalog {}, regular_price_lines = Map<(Int, Int), Int>()
  for done, entry in entries {
    // Products arrive in the order in which they were numbered, so each lands at its index.
    invariant has_listed(catalog.products, listings, entries[..done])
    invariant every earlier in entries[..done] { is_linked(catalog, listings, earlier) }

    spec before = catalog
    catalog.add(entry, listings, edit regular_price_lines)
    proof products_keep_up(before.products, catalog.products, listings, entries, done)
  }

  catalog
}

fn Catalog.add(
  edit self,
  entry: Entry,
  listings: Map<Text, Listing>,
  edit regular_price_lines: Map<(Int, Int), Int>,
) {
  claim is_linked(self, listings, entry)
  claim every earlier: Entry {
    if is_linked(old self, listings, earlier) { is_linked(self, listings, earlier) }
  }

  claim has_added(old @products, @products, listings, entry)

  line = entry.line
  code = entry.record.code
  listing = listings.get(code) else {
    @set_aside(line, "no single or pack has the code {code}")
    return
  }

  match entry.record.fact {
    :single(_) | :pack(_, _, _) if listing.line != line =>
      @set_aside(line, "{code} is already listed on line {listing.line}")
    :single(item) => @products.push(Product { line, code, item, contents: :single })
    :pack(item, count, inner_code) => {
      contents: Contents = match listings.get(inner_code) {
        some(inner) => :pack(count, inner.index)
        none => :unknown(inner_code)
      }

      @products.push(Product { line, code, item, contents })
    }
    :barcode(text) => @barcodes.push(Barcode { line, product: listing.index, text })
    :price(terms) => {
      if terms.promotion is none {
        first_line = regular_price_lines.get_or_insert((listing.index, terms.minimum), line)
        if first_line != line {
          @set_aside(line, "{code} already has a price for that quantity on line {first_line}")
          return
        }
      }

      @prices.push(Price { line, product: listing.index, terms })
    }
  }
}

fn Catalog.set_aside(edit self, line: Int, take reason: Text) {
  @bad_lines.push(BadLine { line, reason })
}
