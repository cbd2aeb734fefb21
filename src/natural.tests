// Stet's own big integers are the reference here.
import big
import ../fixtures/permutations { plain_product }

type Factor = Int where it >= 0

fn reference_product(factors: [Factor]) -> big.Nat {
  var total = big.Nat.from_u64(1)
  for factor in factors { total = total.mul(big.Nat.from_u64(u64(factor))) }
  total
}

test "a number prints as its Int does, and converts back" {
  number = each(0, 7, 999_999_999, 1_000_000_000, 1_000_000_007, Int.max_value())
  expect "{Natural.of(number)}" == "{number}"
  expect Natural.of(number).to_int() == number
}

test "a number just too large for an Int doesn't convert" {
  expect plain_product([1 << 62, 2]).to_int() is none
  expect plain_product([1 << 62, 1 << 62]).to_int() is none
}

test "a product can be far larger than an Int" {
  expect "{plain_product(List.filled_by(30, at => at + 1))}" == "265252859812191058636308480000000"
  expect plain_product([1 << 62, 1 << 62, 0]) == Natural.of(0)
}

test "products and comparisons agree with the reference" (left: List<Factor>, right: List<Factor>) {
  expect "{plain_product(left).times(plain_product(right))}"
    == reference_product(left + right).decimal()

  order = reference_product(left).compare(reference_product(right))
  expect plain_product(left).is_less_than(plain_product(right)) == (order < 0)
  expect (plain_product(left) == plain_product(right)) == (order == 0)
}

type Length = Int where 1 <= it <= max_factor

test "a product in batches agrees with the reference" (lengths: List<Length>) {
  expect "{product_of(lengths.map(length => Size(length)))}"
    == reference_product(lengths.map(length => Factor(length))).decimal()
}

test "a batch can be as full as an Int, or overflow by one" {
  expect product_of([49, 73, 127, 337, 92_737, 649_657]) == Natural.of(Int.max_value())
  expect "{product_of([1 << 31, 1 << 32, 3])}" == "27670116110564327424"
}
