// Reduces each pack to its base units, or says why it can't be.
import ./catalog { Product }
import ./nesting { contains_itself, unpacked }
import ./records { Positive }

// A product is `units` of the single `base`, inside `depth` layers of packaging.
pub data Reduction { base: Size, units: Positive, depth: Int }

// Why a pack has no reduction, and so no unit price.
pub type Obstacle =
  | on_loop
  | unknown_contents(code: Text)
  | empty
  | too_many_units
  | holds_unreduced(inner: Size)

pub spec fn are_right(products: [Product], reductions: [Reduction?]) -> Bool {
  reductions.size == products.size and every at in 0..products.size {
    if reductions[at] is some(reduction) { is_right(products[at], at, reduction, reductions) }
  }
}

spec fn is_right(
  product: Product,
  at: Int,
  reduction: Reduction,
  reductions: [Reduction?],
) -> Bool {
  match product.contents {
    :single => reduction.base == at and reduction.units == 1 and reduction.depth == 0
    :pack(count, inner) => inner < reductions.size
      and reductions[inner] is some(held)
      and reduction.base == held.base
      and reduction.units == count * held.units
      and reduction.depth == held.depth + 1
    :unknown(_) => false
  }
}

// A product only goes without a reduction if something stands in the way.
pub spec fn are_complete(products: [Product], reductions: [Reduction?]) -> Bool {
  every at in 0..products.size { is_settled(products, reductions, at) }
}

pub spec fn is_settled(products: [Product], reductions: [Reduction?], at: Int) -> Bool {
  if not 0 <= at < products.size or reductions.size != products.size { return false }
  reductions[at] is not none or match products[at].contents {
    :single => false
    :pack(count, inner) => contains_itself(products, at)
      or inner < reductions.size
        and if reductions[inner] is some(held) {
          count == 0 or count * held.units > Int.max_value()
        } else {
          true
        }
    :unknown(_) => true
  }
}

// Returns each product's reduction, if it has one.
pub fn reduce(products: [Product]) -> List<Reduction?> {
  claim are_right(products, result)
  claim are_complete(products, result)

  var reductions = List<Reduction?>.filled(products.size, none)
  order = nesting.of(products).order
  for done, at in order {
    invariant every earlier in 0..done { is_settled(products, reductions, order[earlier]) }

    if reductions[at] is not none { continue }
    reductions[at] = match products[at].contents {
      :single => Reduction { base: at, units: 1, depth: 0 }
      :pack(count, inner) => wrap(reductions[inner], count)
      :unknown(_) => none
    }
  }

  reductions
}

fn wrap(contents: Reduction?, count: Int) -> Reduction? {
  held = try contents
  units = try Positive.of(try count.checked_mul(held.units))
  Reduction { base: held.base, units, depth: held.depth + 1 }
}

pub spec fn stands_in_the_way(
  products: [Product],
  reductions: [Reduction?],
  at: Int,
  obstacle: Obstacle,
) -> Bool {
  product = products.get(at) else return false
  match (obstacle, product.contents) {
    (:on_loop, _) => contains_itself(products, at)
    (:unknown_contents(named), :unknown(code)) => named == code
    (:empty, :pack(count, _)) => count == 0
    (:too_many_units, :pack(count, inner)) => inner < reductions.size
      and reductions[inner] is some(held)
      and count * held.units > Int.max_value()
    (:holds_unreduced(named), :pack(_, inner)) =>
      named == inner and inner < reductions.size and reductions[inner] is none
    else => false
  }
}

// Returns each pack that has no reduction, and why.
pub fn obstacles(products: [Product], reductions: [Reduction?]) -> List<(Size, Obstacle)> {
  proved require are_right(products, reductions) and are_complete(products, reductions)
  claim every pair in result {
    pair.0 < products.size
      and reductions[pair.0] is none
      and stands_in_the_way(products, reductions, pair.0, pair.1)
  }

  claim every at in 0..products.size {
    if reductions[at] is none {
      any pair in result { pair.0 == at }
    }
  }

  is_on_loop = nesting.of(products).is_on_loop
  var found = List<(Size, Obstacle)>()
  for at, product in products {
    if reductions[at] is not none { continue }
    obstacle: Obstacle = match product.contents {
      :single => panic("a single is always reduced")
      :unknown(code) => :unknown_contents(code)
      :pack(_, _) if is_on_loop[at] => :on_loop
      :pack(0, _) => :empty
      :pack(_, inner) if reductions[inner] is none => :holds_unreduced(inner)
      :pack(_, _) => :too_many_units
    }

    found.push((at, obstacle))
  }

  found
}

pub proof fn a_loop_is_never_reduced(products: [Product], reductions: [Reduction?], pack: Size) {
  require are_right(products, reductions)  // As `reduce` claims of its result.
  require pack < products.size
  claim if contains_itself(products, pack) { reductions[pack] is none }

  prove every layers: nesting.Layers {
    if layers.count >= 1 and unpacked(products, pack, layers.count) == pack {
      reductions[pack] is none
    }
  } by {
    opening_lowers_depth(products, reductions, pack, layers.count)
  }
}

proof fn opening_lowers_depth(
  products: [Product],
  reductions: [Reduction?],
  outer: Size,
  layers: Int,
) {
  require are_right(products, reductions), outer < products.size, layers >= 0
  claim if reductions[outer] is some(reduction)
      and unpacked(products, outer, layers) is some(found) {
    0 <= found < reductions.size
      and reductions[found] is some(held)
      and held.depth == reduction.depth - layers
  }

  if layers > 0 and reductions[outer] is not none and products[outer].contents is :pack(_, inner) {
    opening_lowers_depth(products, reductions, inner, layers - 1)
  }
}
