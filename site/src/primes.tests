import ./count { Count }
import ./parse { parse }
import ./period { period }
import ./sketch { Sketch }

expect likely_primes(parse("<a!9 b> c/21*5 [d@10 e]")) == [2, 3, 5, 7]

test "a period has no prime factor but the likely ones" (seed: u64) {
  root = parse(Sketch(seed).text)
  var rest = period(root)
  for prime in likely_primes(root) {
    while rest.divided_by(prime).1 == 0 { rest = rest.divided_by(prime).0 }
  }

  expect rest == Count(1)
}

test "each factor is prime" (number: u16) {
  for factor in prime_factors(number) {
    for divisor in 2..factor { expect factor % divisor != 0 }
  }
}
