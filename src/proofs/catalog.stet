// The lemmas that the claims of catalog.stet use.
part of catalog

spec fn are_in_order(entries: [Entry]) -> Bool {
  every later in 0..entries.size {
    every earlier in 0..later { entries[earlier].line < entries[later].line }
  }
}

spec fn is_listed_by(entry: Entry, code: Str, listing: Listing) -> Bool {
  entry.record.fact is :single(_) | :pack(_, _, _)
    and entry.record.code == code
    and entry.line == listing.line
}

// The products are numbered in the order of the lines that list them.
spec fn are_listings(listings: Map<Text, Listing>, entries: [Entry]) -> Bool {
  all = listings.entry_list()
  every index, each_one in all {
    each_one.value.index == index
      and (any entry in entries { is_listed_by(entry, each_one.key, each_one.value) })
      and every earlier in 0..index { all[earlier].value.line < each_one.value.line }
  }
}

// The products are those that these entries list, each at its index.
spec fn has_listed(products: [Product], listings: Map<Text, Listing>, done: [Entry]) -> Bool {
  all = listings.entry_list()
  products.size <= all.size and every index, each_one in all {
    is_done = done.last() is some(entry) and each_one.value.line <= entry.line
    if is_done { has_code(products, index, each_one.key) } else { index >= products.size }
  }
}

spec fn has_added(
  earlier: [Product],
  products: [Product],
  listings: Map<Text, Listing>,
  entry: Entry,
) -> Bool {
  code = entry.record.code
  if listings.get(code) is some(listing) and is_listed_by(entry, code, listing) {
    products.size == earlier.size + 1
      and products[..earlier.size] == earlier
      and products[earlier.size].code == code
  } else {
    products == earlier
  }
}

proof fn products_keep_up(
  earlier: [Product],
  products: [Product],
  listings: Map<Text, Listing>,
  entries: [Entry],
  done: Int,
) {
  require 0 <= done < entries.size, are_in_order(entries), are_listings(listings, entries)
  require has_listed(earlier, listings, entries[..done]),
    has_added(earlier, products, listings, entries[done])
  claim has_listed(products, listings, entries[..done + 1])
}

// As `has_record`, but the listings stand for the products, which aren't all there yet.
spec fn is_linked(catalog: Catalog, listings: Map<Text, Listing>, entry: Entry) -> Bool {
  Entry { line, record } = entry
  catalog.has_left_out(line) or match record.fact {
    :single(item) => any product in catalog.products {
      product.line == line
        and product.code == record.code
        and product.item == item
        and product.contents == :single
    }
    :pack(item, count, inner_code) => any product in catalog.products {
      product.line == line
        and product.code == record.code
        and product.item == item
        and match product.contents {
          :single => false
          :pack(held, inner) => held == count and is_index(listings, inner, inner_code)
          :unknown(missing) => missing == inner_code and not listings.has(inner_code)
        }
    }
    :barcode(text) => any barcode in catalog.barcodes {
      barcode.line == line
        and barcode.text == text
        and is_index(listings, barcode.product, record.code)
    }
    :price(terms) => any price in catalog.prices {
      price.line == line and price.terms == terms and is_index(listings, price.product, record.code)
    }
  }
}

spec fn is_index(listings: Map<Text, Listing>, index: Int, code: Text) -> Bool {
  listings.get(code) is some(listing) and listing.index == index
}
