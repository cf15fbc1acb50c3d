// Facts about whole numbers that the proof of the repeat time rests on.
part of repeat

spec fn euclid(m: Int, n: Int) -> Int {
  decreases max(n, 0)

  if n <= 0 { m } else { euclid(n, m % n) }
}

proof fn euclid_divides_both(m: Int, n: Int) {
  require m >= 0, n >= 0, m > 0 or n > 0
  claim euclid(m, n) > 0 and m % euclid(m, n) == 0 and n % euclid(m, n) == 0
  decreases n

  if n > 0 { euclid_divides_both(n, m % n) }
}

// Whatever divides m * a and n * a divides their gcd times a, and nothing else does.
proof fn euclid_keeps_divisors(m: Int, n: Int, a: Int, d: Int) {
  require m >= 0, n >= 0, a >= 0, d > 0
  claim (euclid(m, n) * a % d == 0) == (m * a % d == 0 and n * a % d == 0)
  decreases n

  if n > 0 {
    euclid_keeps_divisors(n, m % n, a, d)
    if n * a % d == 0 { adding_a_multiple((m % n) * a, n * a, m / n, d) }
  }
}

proof fn adding_a_multiple(x: Int, multiple: Int, times: Int, d: Int) {
  require x >= 0, multiple >= 0, times >= 0, d > 0, multiple % d == 0
  claim (x + multiple * times) % d == x % d
}

proof fn cancelling(top: Int, bottom: Int, k: Int, a: Int, b: Int) {
  require top >= 0, bottom > 0, k > 0, a > 0, b > 0
  claim is_whole(top * k, bottom * k, a, b) == is_whole(top, bottom, a, b)
}
