// The primes that a pattern's period may be divided by.
//
// A period can have thousands of digits and prime factors near a billion, so it's too slow to
// factor. But it's made by multiplying the turns that its wheels take, and those are quick.
import ./node { Node }
import ./steps { Shares }

// Every prime that divides the node's period, and maybe others, smallest first.
pub fn likely_primes(node: Node) -> List<Int> {
  claim every prime in result { prime >= 2 }

  var primes = Set<Int>()
  for turns in Set.of(wheel_sizes(node)) {
    for prime in prime_factors(turns) { primes.add(prime) }
  }

  primes.keys().sorted()
}

fn wheel_sizes(node: Node) -> List<Shares> {
  own: Shares = match node.shape {
    :alternation(choices) => choices.share_count()
    :repeat(_, star) => star.turns_in_a_lap()
    else => node.slowing()
  }

  [own] + node.children().flat_map(wheel_sizes)
}

spec fn product(factors: [Int]) -> Int {
  claim if every factor in factors { factor >= 1 } { result >= 1 }

  if factors.size == 0 { 1 } else { factors[0] * product(factors[1..]) }
}

proof fn product_with(factors: [Int], last: Int) {
  claim product(factors + [last]) == product(factors) * last

  if factors.size > 0 { product_with(factors[1..], last) }
}

// The primes that multiply to a number, smallest first.
fn prime_factors(number: Shares) -> List<Int> {
  // That they're prime is only tested.
  claim number == 0 or product(result) == number
  claim every factor in result { factor >= 2 }

  var factors = List<Int>(), rest: Int = number, divisor = 2
  while rest > 1 {
    invariant product(factors) * rest == number

    // What's left is prime once nothing up to its square root divides it.
    if divisor > rest / divisor { divisor = rest }
    if rest % divisor == 0 {
      proof product_with(factors, divisor)
      factors.push(divisor)
      rest /= divisor
    } else {
      divisor += 1
    }
  }

  factors
}

expect prime_factors(360) == [2, 2, 2, 3, 3, 5] and prime_factors(1) == []
expect prime_factors(49) == [7, 7] and prime_factors(1_200_000_034) == [2, 600_000_017]
