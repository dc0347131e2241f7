// Finds the promotions that cost more than the regular price that they replace.
import ./days { Period }
import ./till { Offer }

// It's a promotion, and costs more than this regular price for the same product and minimum.
pub spec fn is_above(offer: Offer, regular: Offer) -> Bool {
  offer.promotion is not none
    and regular.promotion is none
    and offer.product == regular.product
    and offer.minimum == regular.minimum
    and offer.centavos > regular.centavos
}

// On no day of the window does the till charge a promotion that's above the regular price.
pub spec fn never_overcharge(offers: [Offer], window: Period) -> Bool {
  every offer in offers {
    every regular in offers {
      every day in window.first..=window.last {
        every quantity: Int {
          not (till.is_charged(offers, offer, quantity, day) and is_above(offer, regular))
        }
      }
    }
  }
}
