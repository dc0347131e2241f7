// The first lines of the stores that the command's tests share.

// Lines 1 and 2.
pub const cans_and_six_packs = """
  single;LATA;Lata;
  pack;FARDO;Fardo;;6;LATA
  """

// Lines 1 to 3.
pub const cans_to_cases = """
  {cans_and_six_packs}
  pack;CAIXA;Caixa;;4;FARDO
  """

// Lines 1 to 6. Twelve cans undercut two six-packs, and the case has no price yet.
pub const cheaper_by_the_dozen = """
  {cans_to_cases}
  price;LATA;1;3,49
  price;LATA;12;3,25
  price;FARDO;1;19,80
  """

// A whole store, in which a new regular price for two six-packs would displace a promotion.
pub const store_with_later_promotions = """
  {cheaper_by_the_dozen}
  price;CAIXA;1;76,80
  promo;FARDO;1;17,40;2027-01-15;2027-01-17
  promo;FARDO;1;19,50;2027-01-20;2027-01-21
  promo;FARDO;1;16,00;2027-01-01;2027-01-07

  """
