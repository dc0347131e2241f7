// The first lines of the stores that the command's tests share.

// Lines 1 and 2.
pub const cans_and_six_packs = """
  single;LATA;Lata;
  pack;FARDO;Fardo;;6;LATA
  """

// Lines 1 to 3.
pub const cans_to_cases = """
  {cans_and_six_packs}
  pack;CAIXA;Caixa;;4;FARDO
  """

// Lines 1 to 6. Twelve cans undercut two six-packs, and the case has no price yet.
pub const cheaper_by_the_dozen = """
  {cans_to_cases}
  price;LATA;1;3,49
  price;LATA;12;3,25
  price;FARDO;1;19,80
  """
