// The lemmas that the claims of nesting.stet use.
part of nesting

// Opening a pack that's been seen never leads to a product that hasn't.
spec fn is_closed(products: [Product], is_seen: [Bool]) -> Bool {
  every at in 0..is_seen.size {
    if is_seen[at] and held_by(products, at) is some(inner) { is_seen.get(inner) == true }
  }
}

spec fn is_new_chain(products: [Product], is_seen: [Bool], path: [Size]) -> Bool {
  is_chain(products, path)
    and (every product in path { is_seen.get(product) == false })
    and every a in 0..path.size {
      every b in 0..a { path[a] != path[b] }
    }
}

spec fn is_descent(products: [Product], is_seen: [Bool], path: [Size], loop_start: Int) -> Bool {
  if path.size == 0 or not 0 <= loop_start <= path.size { return false }
  next = held_by(products, path[path.size - 1])
  is_new_chain(products, is_seen, path)
    and if loop_start < path.size {
      next == path[loop_start]
    } else {
      if next is some(inner) { is_seen.get(inner) == true } else { true }
    }
}

proof fn only_the_tail_loops(
  products: [Product],
  was_seen: [Bool],
  is_seen: [Bool],
  path: [Size],
  loop_start: Int,
) {
  require is_closed(products, was_seen), is_descent(products, was_seen, path, loop_start)
  require is_seen.size == was_seen.size
  require every at in 0..is_seen.size { is_seen[at] == (was_seen[at] or path.has(at)) }
  claim is_closed(products, is_seen)
  claim every at, pack in path { contains_itself(products, pack) == (at >= loop_start) }

  prove every at in 0..loop_start { not contains_itself(products, path[at]) } by {
    prove every layers: Layers {
      if layers.count >= 1 { unpacked(products, path[at], layers.count) != path[at] }
    } by {
      never_climbs_back(products, was_seen, path, loop_start, at, at, layers.count)
    }
  }

  prove every at in loop_start..path.size { contains_itself(products, path[at]) } by {
    a_ring_contains_itself(products, path[loop_start..], at - loop_start)
  }
}

proof fn never_climbs_back(
  products: [Product],
  is_seen: [Bool],
  path: [Size],
  loop_start: Int,
  top: Int,
  at: Int,
  layers: Int,
) {
  require is_closed(products, is_seen), is_descent(products, is_seen, path, loop_start)
  require 0 <= top < loop_start, top <= at < path.size, layers >= 0, at > top or layers >= 1
  decreases layers
  claim unpacked(products, path[at], layers) != path[top]

  if layers > 0 {
    if at + 1 < path.size {
      never_climbs_back(products, is_seen, path, loop_start, top, at + 1, layers - 1)
    } else if loop_start < path.size {
      never_climbs_back(products, is_seen, path, loop_start, top, loop_start, layers - 1)
    } else if held_by(products, path[at]) is some(inner) {
      stays_among_the_seen(products, is_seen, inner, layers - 1)
    }
  }
}

proof fn stays_among_the_seen(products: [Product], is_seen: [Bool], outer: Int, layers: Int) {
  require is_closed(products, is_seen), is_seen.get(outer) == true
  claim if unpacked(products, outer, layers) is some(found) { is_seen.get(found) == true }

  if layers > 0 and held_by(products, outer) is some(inner) {
    stays_among_the_seen(products, is_seen, inner, layers - 1)
  }
}

proof fn a_ring_contains_itself(products: [Product], members: [Size], at: Int) {
  require is_ring(products, members), 0 <= at < members.size
  claim contains_itself(products, members[at])

  goes_around(products, members, at, members.size)
}

proof fn goes_around(products: [Product], members: [Size], at: Int, layers: Int) {
  require is_ring(products, members), 0 <= at < members.size, 0 <= layers <= members.size
  decreases layers
  claim unpacked(products, members[at], layers)
    == members[if at + layers < members.size { at + layers } else { at + layers - members.size }]

  if layers > 0 {
    goes_around(products, members, if at + 1 < members.size { at + 1 } else { 0 }, layers - 1)
  }
}

proof fn order_grows(
  products: [Product],
  is_seen: [Bool],
  order: [Size],
  path: [Size],
  loop_start: Int,
) {
  require is_inside_out(products, order), is_descent(products, is_seen, path, loop_start)
  require is_closed(products, is_seen), every at in order { is_seen.get(at) == true }
  require every at in loop_start..path.size { contains_itself(products, path[at]) }
  claim is_inside_out(products, order + path.reversed())
}
