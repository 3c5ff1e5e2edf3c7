// Proves what Reed-Solomon needs to know of polynomials over bytes. A polynomial is a list of its
// coefficients, with the constant term first. None of this is compiled.

import ./field_laws { distributes, exp, exp_adds, log, one_is_neutral, swaps, times }

pub spec fn value_at(p: [u8], x: u8) -> u8 {
  if p.size == 0 { 0 } else { p[0] ^ times(x, value_at(p[1..], x)) }
}

// The polynomial p + c q.
pub spec fn add_multiple(p: [u8], c: u8, q: [u8]) -> [u8] {
  claim result.size == max(p.size, q.size)
  decreases q.size

  if q.size == 0 { return p }
  if p.size == 0 { return [times(c, q[0])] + add_multiple(p, c, q[1..]) }
  [p[0] ^ times(c, q[0])] + add_multiple(p[1..], c, q[1..])
}

pub proof fn values_add(p: [u8], c: u8, q: [u8], x: u8) {
  claim value_at(add_multiple(p, c, q), x) == value_at(p, x) ^ times(c, value_at(q, x))
  decreases q.size

  if q.size > 0 {
    (p_first, p_rest) = if p.size == 0 { (u8(0), p) } else { (p[0], p[1..]) }
    (p_value, q_value) = (value_at(p_rest, x), value_at(q[1..], x))
    values_add(p_rest, c, q[1..], x)
    prove add_multiple(p, c, q)[1..] == add_multiple(p_rest, c, q[1..])
    prove value_at(add_multiple(p, c, q), x)
      == (p_first ^ times(c, q[0])) ^ times(x, p_value ^ times(c, q_value))
    prove value_at(p, x) == p_first ^ times(x, p_value)
    distributes(p_value, times(c, q_value), x)
    distributes(q[0], times(x, q_value), c)
    swaps(x, c, q_value)
    regroups(p_first, times(c, q[0]), times(x, p_value), times(x, times(c, q_value)))
  }
}

pub proof fn regroups(a: u8, b: u8, c: u8, d: u8) {
  claim (a ^ b) ^ (c ^ d) == (a ^ c) ^ (b ^ d) by bits
}

proof fn cancels(a: u8, b: u8, c: u8, d: u8) {
  claim (a ^ b) ^ ((c ^ b) ^ d) == a ^ (c ^ d) by bits
}

// The product of (x - root) for each root.
pub spec fn with_roots(roots: [u8]) -> [u8] {
  claim result.size == roots.size + 1

  root = roots.last() else return [1]
  rest = with_roots(roots[..roots.size - 1])
  add_multiple([0] + rest, root, rest)
}

pub spec fn log_distance(points: [u8], x: u8) -> Int { points.sum(point => log(x ^ point)) }

pub proof fn value_with_roots(roots: [u8], x: u8) {
  claim value_at(with_roots(roots), x) == if roots.has(x) { 0 } else { exp(log_distance(roots, x)) }

  one_is_neutral(1)
  if roots.last() is some(root) {
    others = roots[..roots.size - 1]
    rest = with_roots(others)
    value_with_roots(others, x)
    values_add([0] + rest, root, rest, x)
    prove ([u8(0)] + rest)[1..] == rest
    distributes(x, root, value_at(rest, x))
    prove value_at(with_roots(roots), x) == times(x ^ root, value_at(rest, x))

    // The last factor is 0 at its root, and otherwise adds one term to the logarithm.
    prove roots == others + [root]
    prove roots.has(x) == (x ^ root == 0 or others.has(x))
    prove log_distance(roots, x) == log(x ^ root) + log_distance(others, x)
    exp_adds(log(x ^ root), log_distance(others, x))
  }
}

// p divided by (x - a), without the remainder.
spec fn quotient(p: [u8], a: u8) -> [u8] {
  claim result.size == max(p.size - 1, 0)

  if p.size <= 1 { [] } else { [value_at(p[1..], a)] + quotient(p[1..], a) }
}

proof fn divides(p: [u8], a: u8, x: u8) {
  claim value_at(p, x) == value_at(p, a) ^ times(x ^ a, value_at(quotient(p, a), x))

  if p.size > 1 {
    remainder = value_at(p[1..], a)
    rest = value_at(quotient(p[1..], a), x)
    divides(p[1..], a, x)
    prove quotient(p, a)[1..] == quotient(p[1..], a)
    distributes(remainder, times(x ^ a, rest), x)
    distributes(remainder, times(x, rest), x ^ a)
    distributes(x, a, remainder)
    swaps(x, x ^ a, rest)
    cancels(p[0], times(a, remainder), times(x, remainder), times(x, times(x ^ a, rest)))
  }
}

// A polynomial with as many roots as coefficients is 0 everywhere.
proof fn too_many_roots(p: [u8], roots: [u8], x: u8) {
  require p.size <= roots.size, roots.all_distinct(root => root)
  require every root in roots { value_at(p, root) == 0 }
  claim value_at(p, x) == 0
  decreases roots.size

  if roots.last() is some(a) {
    others = roots[..roots.size - 1]
    prove every root in others { value_at(quotient(p, a), root) == 0 } by { divides(p, a, root) }
    too_many_roots(quotient(p, a), others, x)
    divides(p, a, x)
  }
}

// Two polynomials that agree at as many points as they have coefficients agree everywhere.
pub proof fn points_decide(p: [u8], q: [u8], points: [u8], x: u8) {
  require p.size <= points.size, q.size <= points.size, points.all_distinct(point => point)
  require every point in points { value_at(p, point) == value_at(q, point) }
  claim value_at(p, x) == value_at(q, x)

  difference = add_multiple(p, 1, q)
  prove every y: u8 { value_at(difference, y) == value_at(p, y) ^ value_at(q, y) } by {
    values_add(p, 1, q, y)
    one_is_neutral(value_at(q, y))
  }

  too_many_roots(difference, points, x)
}
