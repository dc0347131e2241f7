// Runs every check, and puts what they find into words.
import printf
import ./barcodes
import ./bulk { Overcharge }
import ./catalog { Catalog, Product }
import ./days { Period }
import ./doubts
import ./money { UnitPrice }
import ./nesting
import ./packs { Reduction }
import ./promotions { Dearer }
import ./reprice { Repriced }
import ./schedule { Dated }
import ./stores { Store }
import ./till { Offer }

pub table Verdict | exit_code: u8 {
  clean           | 0
  has_problems    | 1
  incomplete      | 2
}

pub data Report { text: Text, verdict: Verdict }

// One problem, which has a headline and may have lines of detail below it.
data Finding { headline: Text, details: List<Text> = [] }

data Section { title: Text, findings: List<Finding> }

pub spec fn has_good_barcodes(catalog: Catalog) -> Bool {
  every barcode in catalog.barcodes { barcodes.is_gtin(barcode.text) }
}

pub spec fn shares_no_barcode(catalog: Catalog) -> Bool {
  every a in catalog.barcodes {
    every b in catalog.barcodes { not barcodes.clash(a, b) }
  }
}

pub spec fn scans_no_case_as_single(catalog: Catalog) -> Bool {
  every barcode in catalog.barcodes {
    if catalog.products.get(barcode.product) is some(product) and product.contents is :single {
      not barcodes.is_case_gtin(barcode.text)
    }
  }
}

pub spec fn prices_every_barcode(catalog: Catalog) -> Bool {
  every barcode in catalog.barcodes { catalog.has_price_for_one(barcode.product) }
}

pub spec fn has_no_loop(products: [Product]) -> Bool {
  every pack in 0..products.size { not nesting.contains_itself(products, pack) }
}

pub fn check(store: Store, limits: doubts.Limits, window: Period) -> Report {
  // A file that couldn't be read in full, or that came out empty, never gets a clean report.
  claim (result.verdict == :incomplete)
    == (store.catalog.bad_lines.size > 0 or store.catalog.products.size == 0)

  // Any other is clean just when there's nothing wrong with it.
  claim if result.verdict != :incomplete {
    (result.verdict == :clean)
      == (has_good_barcodes(store.catalog)
        and shares_no_barcode(store.catalog)
        and scans_no_case_as_single(store.catalog)
        and prices_every_barcode(store.catalog)
        and has_no_loop(store.catalog.products)
        and (every reduction in store.reductions { reduction is not none })
        and doubts.find(store, limits, window).size == 0
        and promotions.none_is_dearer(store.offers, window)
        and schedule.are_fair(store.offers, window))
  }

  // A pack of three or more that rings up as one never gets a clean report, at any kind of price.
  claim every price in store.catalog.prices {
    if doubts.sells_three_as_one(store.catalog, store.reductions, window, price) {
      result.verdict != :clean
    }
  }

  // Nor does a pack that sells for a third of what its goods cost in a smaller size, or less.
  claim if result.verdict == :clean {
    every offer in store.offers { not doubts.sells_for_a_third(store.offers, window, offer) }
  }

  // Nor does a promotion that the till charges in place of a lower regular price for its minimum.
  claim if result.verdict == :clean { promotions.never_overcharge(store.offers, window) }

  Store { catalog, reductions, .. } = store
  sections = [
    Section { title: "Lines that were left out", findings: bad_lines(catalog) },
    Section { title: "Bad barcodes", findings: bad_barcodes(catalog) },
    Section { title: "Shared barcodes", findings: shared_barcodes(catalog) },
    Section { title: "Case barcodes on singles", findings: case_barcodes_on_singles(catalog) },
    Section {
      title: "Products that scan with no price",
      findings: unpriced_products(catalog, reductions),
    },
    Section { title: "Packs that contain themselves", findings: looping_packs(catalog.products) },
    Section {
      title: "Other packs that can't be priced",
      findings: unreduced_packs(catalog.products, reductions),
    },
    Section { title: "Implausible pack counts", findings: doubtful_counts(store, limits, window) },
    Section {
      title: "Promotions dearer than the regular price",
      findings: dearer_promotions(store, window),
    },
    Section {
      title: "Bulk offers dearer than loose items",
      findings: dearer_offers(store, window),
    },
  ]

  problem_count = sections.sum(section => section.findings.size)
  verdict: Verdict = if not catalog.is_complete() {
    :incomplete
  } else if problem_count > 0 {
    :has_problems
  } else {
    :clean
  }

  Report { text: render(sections) + summary(catalog, window, problem_count), verdict }
}

// The sections that go before the report on a repriced file. They don't count as problems.
pub fn changes(repriced: Repriced) -> Text {
  render([
    Section { title: "New prices", findings: new_prices(repriced) },
    Section { title: "Not repriced", findings: families_left_alone(repriced) },
  ])
}

fn render(sections: [Section]) -> Text {
  var text = ""
  for section in sections {
    if section.findings.is_empty() { continue }
    text.add("{section.title} ({section.findings.size.with_commas()})\n")
    for finding in section.findings {
      text.add("  {printf.replace_control_chars(finding.headline)}\n")
      for detail in finding.details { text.add("    {printf.replace_control_chars(detail)}\n") }
    }

    text.add("\n")
  }

  text
}

fn summary(catalog: Catalog, window: Period, problem_count: Int) -> Text {
  if catalog.products.is_empty() { return "The file has no products, so nothing was checked.\n" }
  products = catalog.products.size.with_noun("product", "products")
  problems = problem_count.with_noun("problem", "problems")
  "Checked {products}, at the prices in force {window.describe()}: {problems}.\n"
}

fn bad_lines(catalog: Catalog) -> List<Finding> {
  claim result.size == catalog.bad_lines.size

  catalog.bad_lines.map(bad => Finding { headline: "line {bad.line}: {bad.reason}" })
}

fn bad_barcodes(catalog: Catalog) -> List<Finding> {
  claim (result.size == 0) == has_good_barcodes(catalog)

  catalog.barcodes.filter_map(barcode => {
    reason: Text = match try barcodes.fault(barcode.text) {
      :not_digits => "isn't all digits"
      :wrong_length => "doesn't have 8, 12, 13 or 14 digits"
      :wrong_check_digit(expected) => "should have the check digit {expected}"
      :upc_e(long_form) => "looks like a UPC-E, so write it as {long_form.utf8_lossy()}"
    }

    product = catalog.products[barcode.product]
    Finding { headline: "line {barcode.line}: {barcode.text} on {label(product)} {reason}" }
  })
}

fn shared_barcodes(catalog: Catalog) -> List<Finding> {
  claim (result.size == 0) == shares_no_barcode(catalog)
  claim result.size == barcodes.shared(catalog.barcodes).size

  barcodes.shared(catalog.barcodes).map(group => Finding {
    headline: "{group[0].text} rings up more than one product",
    details: group.map(
      barcode => "line {barcode.line}: {label(catalog.products[barcode.product])}"
    ),
  })
}

fn case_barcodes_on_singles(catalog: Catalog) -> List<Finding> {
  claim (result.size == 0) == scans_no_case_as_single(catalog)

  catalog.barcodes.filter_map(barcode => {
    product = catalog.products[barcode.product]
    if product.contents is not :single or not barcodes.is_for_case(barcode.text) { return none }
    Finding { headline: "line {barcode.line}: {barcode.text} on {label(product)}" }
  })
}

fn unpriced_products(catalog: Catalog, reductions: [Reduction?]) -> List<Finding> {
  proved require reductions.size == catalog.products.size
  claim if every reduction in reductions { reduction is not none } {
    (result.size == 0) == prices_every_barcode(catalog)
  }

  till.unpriced_scans(catalog, reductions).map(product => {
    about(catalog.products[product], "has a barcode, but no regular price for one")
  })
}

fn looping_packs(products: [Product]) -> List<Finding> {
  claim (result.size == 0) == has_no_loop(products)
  claim result.size == nesting.loops(products).size

  nesting.loops(products).map(members => {
    path = (members + [members[0]]).map(member => copy products[member].code).join(" > ")
    about(products[members[0]], "contains itself, so it isn't priced: {path}")
  })
}

fn unreduced_packs(products: [Product], reductions: [Reduction?]) -> List<Finding> {
  proved require packs.are_right(products, reductions) and packs.are_complete(products, reductions)
  claim if has_no_loop(products) {
    (result.size == 0) == every reduction in reductions { reduction is not none }
  }

  packs.obstacles(products, reductions).filter_map(((pack, obstacle)) => {
    reason: Text = match obstacle {
      :on_loop => return none  // It's listed with its loop.
      :unknown_contents(code) => "holds {code}, which isn't in the file"
      :empty => "has a count of 0"
      :too_many_units => "holds more base units than can be counted"
      :holds_unreduced(inner) => "holds {products[inner].code}, which can't be priced"
    }

    about(products[pack], reason)
  })
}

fn doubtful_counts(store: Store, limits: doubts.Limits, window: Period) -> List<Finding> {
  claim result.size == doubts.find(store, limits, window).size

  products = store.catalog.products
  doubts.find(store, limits, window).map(((pack, doubt)) => {
    reason: Text = match doubt {
      :only_one => "has a count of 1"
      :above_limit(count) => "has a count of {count}, which is over {limits.max_count}"
      :wrong_weight(weighing) => {
        contents = "{weighing.count} x {products[weighing.inner].code}"
        "weighs {weighing.grams} g, but {contents} weigh {weighing.contents_grams()} g"
      }
      :priced_as_one(offer, count, inner) => {
        price = if offer.is_regular_for_one() {
          money.format(offer.centavos)
        } else {
          price_on_line(offer)
        }

        "holds {count} x {products[inner].code}, but at {price} costs no more than one"
      }
      :too_cheap(offer, smaller) => {
        price = price_on_line(offer)
        other = "{products[smaller.product].code} (line {smaller.line})"
        "at {price} has at most a third of the unit price of {other}"
      }
    }

    about(products[pack], reason)
  })
}

fn price_on_line(offer: Offer) -> Text { "{money.format(offer.centavos)} (line {offer.line})" }

fn dearer_promotions(store: Store, window: Period) -> List<Finding> {
  claim (result.size == 0) == promotions.none_is_dearer(store.offers, window)

  promotions.dearer(store.offers, window).map(dearer => {
    Dearer { promotion, regular } = dearer
    product = label(store.catalog.products[promotion.product])
    price = money.format(promotion.centavos)
    against = price_on_line(regular)
    Finding { headline: "line {promotion.line}: {product} at {price}, against {against}" }
  })
}

// Gives one finding for each price that needs a look, with everything that undercuts it.
fn dearer_offers(store: Store, window: Period) -> List<Finding> {
  claim (result.size == 0) == schedule.are_fair(store.offers, window)

  overcharges = schedule.overcharges(store.offers, window)
  overcharges.group_by(dated => dated.overcharge.bulk).map((offer, group) => {
    product = label(store.catalog.products[offer.product])
    price = "{money.format(offer.centavos)} for {Int(offer.units).with_noun("unit", "units")}"
    Finding {
      headline: "line {offer.line}: {product} at {price}",
      details: group.flat_map(dated => comparison(store.catalog.products, dated)),
    }
  })
}

fn comparison(products: [Product], dated: Dated) -> List<Text> {
  Overcharge { bulk, loose, least, most } = dated.overcharge
  quantities = match most {
    none => "{least} or more"
    some(last) if last == least => "{least}"
    some(last) => "{least} to {last}"
  }

  (dearer, cheaper) = money.format_apart(
    UnitPrice { centavos: bulk.centavos, units: bulk.units },
    UnitPrice { centavos: loose.centavos, units: loose.units },
  )

  alternative = "{loose.minimum} x {products[loose.product].code} (line {loose.line})"
  [
    "buying {quantities} costs {dearer} a unit, against {cheaper} in {alternative}",
    "  " + dated.periods.map(period => period.describe()).join(", and "),
  ]
}

fn new_prices(repriced: Repriced) -> List<Finding> {
  repriced.file.changes.map(change => {
    terms = change.cut.terms
    product = label(repriced.store.catalog.products[change.cut.product])
    price = "{money.format(terms.centavos)} buying {terms.minimum} or more"
    was = money.format(change.cut.was)
    dates = if terms.promotion is some(period) { " {period.describe()}" } else { "" }
    Finding { headline: "line {change.line}: {product} at {price} (was {was}){dates}" }
  })
}

fn families_left_alone(repriced: Repriced) -> List<Finding> {
  repriced.left_alone.map(family => {
    reason: Text = match family.reason {
      :is_doubted => "a pack is doubted"
      :falls_by_over(percent) => "a price would fall by over {percent}%"
      :would_be_doubted => "a pack would be doubted"
    }

    about(repriced.store.catalog.products[family.single], "and its packs: {reason}")
  })
}

fn about(product: Product, problem: Str) -> Finding {
  Finding { headline: "line {product.line}: {label(product)} {problem}" }
}

fn label(product: Product) -> Text { "{product.code} ({product.item.name})" }
