// Follows what each pack holds, to find the packs that contain themselves and an order for the
// rest.
part proofs/nesting

import ./catalog { Product }

pub spec fn held_by(products: [Product], outer: Int) -> Int? {
  product = products.get(outer) else return none
  if product.contents is :pack(_, inner) { inner } else { none }
}

// The product that's found by opening `layers` packs, starting with `outer`.
pub spec fn unpacked(products: [Product], outer: Int, layers: Int) -> Int? {
  if layers <= 0 { return outer }
  if held_by(products, outer) is some(inner) { unpacked(products, inner, layers - 1) } else { none }
}

// A number with no upper limit, unlike an Int in an `any`.
pub spec data Layers { count: Int }

pub spec fn contains(products: [Product], pack: Int, inner: Int) -> Bool {
  any layers: Layers {
    layers.count >= 1 and unpacked(products, pack, layers.count) == inner
  }
}

pub spec fn contains_itself(products: [Product], pack: Int) -> Bool {
  opaque
  any layers: Layers {
    layers.count >= 1 and unpacked(products, pack, layers.count) == pack
  }
}

// No pack comes before what it holds, unless it contains itself.
pub spec fn is_inside_out(products: [Product], order: [Size]) -> Bool {
  every later in 0..order.size {
    every earlier in 0..later {
      if held_by(products, order[earlier]) == order[later] {
        contains_itself(products, order[earlier])
      }
    }
  }
}

// Each pack holds the next.
pub spec fn is_chain(products: [Product], path: [Size]) -> Bool {
  every at in 1..path.size { held_by(products, path[at - 1]) == path[at] }
}

// Each pack holds the next, and the last holds the first.
pub spec fn is_ring(products: [Product], members: [Size]) -> Bool {
  members.size > 0
    and is_chain(products, members)
    and held_by(products, members[members.size - 1]) == members[0]
}

pub data Nesting { order: List<Size>, is_on_loop: List<Bool> }

pub fn of(products: [Product]) -> Nesting {
  claim result.is_on_loop.size == products.size
  claim every at in 0..products.size { result.is_on_loop[at] == contains_itself(products, at) }
  claim every at in 0..products.size { result.order.has(at) }
  claim is_inside_out(products, result.order)

  var order = List<Size>()
  var is_seen = List.filled(products.size, false), is_on_loop = List.filled(products.size, false)
  for first in 0..products.size {
    // Earlier walks never lead to anything new, so a new product can only loop within its own walk.
    invariant is_closed(products, is_seen)
    invariant every at in 0..products.size {
      if is_seen[at] { order.has(at) }
    }

    invariant every at in 0..products.size {
      is_on_loop[at] == (is_seen[at] and contains_itself(products, at))
    }

    if is_seen[first] { continue }
    spec was_seen = is_seen
    (path, loop_start) = descend(products, first, edit is_seen)
    proof only_the_tail_loops(products, was_seen, is_seen, path, loop_start)
    proof order_grows(products, was_seen, order, path, loop_start)
    mark(edit is_on_loop, path[loop_start..])
    order.append(path.reversed())
  }

  Nesting { order, is_on_loop }
}

// Opens packs until there's nothing new inside. Returns the products that were met, and where among
// them a loop starts, which is at their end if there's none.
fn descend(products: [Product], first: Size, edit is_seen: List<Bool>) -> (List<Size>, Size) {
  proved require is_seen.size == products.size and first < is_seen.size and not is_seen[first]
  claim result.0.first() == first and is_descent(products, old is_seen, result.0, result.1)
  claim is_seen.size == products.size
  claim every at in 0..products.size { is_seen[at] == ((old is_seen)[at] or result.0.has(at)) }

  var path = List<Size>(), at = first
  loop {
    is_seen[at] = true
    path.push(at)
    :pack(_, inner) = products[at].contents else return (path, path.size)
    if is_seen[inner] {
      loop_start = path.find(inner) else path.size
      return (path, loop_start)
    }

    at = inner
  }
}

// Returns the packs on each loop, starting with the one that's listed first.
pub fn loops(products: [Product]) -> List<List<Size>> {
  claim every members in result { is_ring(products, members) }
  claim every pack in 0..products.size {
    contains_itself(products, pack) == any members in result { members.has(pack) }
  }

  var found = List<List<Size>>(), is_listed = List.filled(products.size, false)
  for first, is_on_loop in of(products).is_on_loop {
    invariant every members in found { is_ring(products, members) }
    invariant every pack in 0..products.size {
      if is_listed[pack] {
        any members in found { members.has(pack) }
      }
    }

    invariant every pack in 0..first {
      if contains_itself(products, pack) { is_listed[pack] }
    }

    if not is_on_loop or is_listed[first] { continue }
    members = ring_from(products, first)
    mark(edit is_listed, members)
    found.push(members)
  }

  prove every members in found {
    every at, pack in members { contains_itself(products, pack) }
  } by {
    a_ring_contains_itself(products, members, at)
  }

  found
}

fn ring_from(products: [Product], first: Size) -> List<Size> {
  claim is_ring(products, result) and result[0] == first

  var members: List<Size> = [first]
  loop {
    :pack(_, inner) =
      products[members[members.size - 1]].contents else panic("a loop has only packs")
    if inner == first { return members }
    members.push(inner)
  }
}

fn mark(edit flags: List<Bool>, products: [Size]) {
  claim flags.size == (old flags).size
  claim every at in 0..flags.size { flags[at] == ((old flags)[at] or products.has(at)) }

  for at in products { flags[at] = true }
}
