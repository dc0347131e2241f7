// A catalog, along with what the checks need to have worked out from it.
import ./catalog { Catalog, Price }
import ./packs { Reduction }
import ./till { Offer }

pub type Store {
  pub readonly catalog: Catalog,
  pub readonly reductions: List<Reduction?>,
  pub readonly offers: List<Offer>,
}
  claim packs.are_right(@catalog.products, @reductions)
  claim packs.are_complete(@catalog.products, @reductions)
  claim till.are_offers_for(@offers, @catalog.prices, @reductions)
  claim till.have_one_base_each(@offers)

pub fn Store.new(take catalog: Catalog) -> Store {
  claim result.catalog == old catalog
  claim result.reductions == packs.reduce(result.catalog.products)
  claim result.offers == till.offers(result.catalog, result.reductions)

  reductions = packs.reduce(catalog.products)
  Store { offers: till.offers(catalog, reductions), reductions, catalog }
}

// Just the products, at other prices.
pub fn Store.with_prices(self, take prices: List<Price>) -> Store {
  catalog = Catalog { products: @catalog.products, prices }
  Store { offers: till.offers(catalog, @reductions), reductions: @reductions, catalog }
}
