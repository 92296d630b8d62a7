// Most steps here follow from the signs in an equation, which is quicker than from its products.
part of plane

spec fn sign(n: Int) -> Int {
  if n > 0 { 1 } else if n < 0 { -1 } else { 0 }
}

spec fn product_sign(m: Int, n: Int) -> Int {
  if same_sign(m, n) { 1 } else if opposite_signs(m, n) { -1 } else { 0 }
}

// Whether the signs allow a * b - c * d == e * f.
spec fn signs_fit(a: Int, b: Int, c: Int, d: Int, e: Int, f: Int) -> Bool {
  (first, second, difference) = (product_sign(a, b), product_sign(c, d), product_sign(e, f))
  (first <= second or difference > 0)
    and (first >= second or difference < 0)
    and (first != 0 or second != 0 or difference == 0)
}

proof fn take_signs(a: Int, b: Int, c: Int, d: Int, e: Int, f: Int) {
  require a * b - c * d == e * f
  claim signs_fit(a, b, c, d, e, f)
}
