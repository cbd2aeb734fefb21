// Whole numbers of any size, with just the arithmetic that the sizes of groups need.

// A power of ten, so that printing needs no division, and small enough that the product of two
// limbs fits in an Int.
const radix = 1_000_000_000
const digits_per_limb = 9

// A batch that has no room for a factor this large is at least `radix`.
const max_factor = 1 << 32

type Limb = Int where 0 <= it < radix

// A whole number that's zero or more. Its limbs are its digits in base `radix`, lowest first.
pub type Natural { limbs: List<Limb> }
  // Each number has only one form, so `==` compares values.
  claim is_trimmed(@limbs)

Natural is Equal

pub Natural is Shown {
  fn text(self) -> Text {
    highest = @limbs.last() else return "0"
    var digits = "{highest}"
    for limb in reverse @limbs[..@limbs.size - 1] { digits.add(limb.zero_pad(digits_per_limb)) }
    digits
  }
}

pub fn Natural.of(number: Int) -> Natural {
  require number >= 0
  claim result.value() == number

  trimmed([number % radix, number / radix % radix, number / radix / radix])
}

// Returns none if the number is too large for an Int.
pub fn Natural.to_int(self) -> Int? {
  claim if result is some(number) { number == @value() } else { @value() > Int.max_value() }

  var number = 0
  for at, limb in reverse @limbs {
    invariant number == value_of(@limbs[at..])

    proof higher_limbs_are_no_larger(@limbs, at)
    shifted = try number.checked_mul(radix)
    number = try shifted.checked_add(limb)
  }

  number
}

pub fn Natural.times(self, other: Natural) -> Natural {
  claim result.value() == @value() * other.value()

  var total = List<Limb>()
  for at, limb in reverse other.limbs {
    // This is Horner's rule: the total is the product with the limbs that have been read so far.
    invariant value_of(total) == @value() * value_of(other.limbs[at..])

    total.insert(0, 0)
    total = multiply_add(@limbs, limb, total)
  }

  trimmed(total)
}

// Multiplies as many factors as fit in an Int before each long multiplication.
pub fn product_of(factors: [Size]) -> Natural {
  require every factor in factors { 1 <= factor <= max_factor }
  claim result.value() == multiplied(factors)
  claim if succeeds { weight(Natural.times.calls.size - 1) <= result.value() }

  var total = Natural.of(1), batch = 1
  for at, factor in factors {
    invariant batch >= 1 and total.value() * batch == multiplied(factors[..at])
    invariant weight(Natural.times.calls.size) <= total.value()

    if batch.checked_mul(factor) is some(larger) {
      batch = larger
    } else {
      total = total.times(Natural.of(batch))
      batch = factor
    }
  }

  total.times(Natural.of(batch))
}

pub fn Natural.is_less_than(self, other: Natural) -> Bool {
  claim result == (@value() < other.value())

  var is_less = false
  for at in 0..max(@limbs.size, other.limbs.size) {
    // The higher limbs decide, and the lower ones only break a tie.
    invariant (@value() < other.value())
      == (value_from(@limbs, at) < value_from(other.limbs, at) + Int(is_less))

    mine = limb_at(@limbs, at)
    theirs = limb_at(other.limbs, at)
    if mine != theirs { is_less = mine < theirs }
  }

  is_less
}

// Returns the limbs of `limbs * factor + addend`.
fn multiply_add(limbs: [Limb], factor: Limb, addend: [Limb]) -> List<Limb> {
  claim value_of(result) == value_of(limbs) * factor + value_of(addend)

  var total = List<Limb>(), carry: Limb = 0
  for at in 0..max(limbs.size, addend.size) {
    invariant total.size == at
    invariant value_of(limbs) * factor + value_of(addend)
      == value_of(total)
        + weight(at) * (value_from(limbs, at) * factor + value_from(addend, at) + carry)

    proof next_limb(limbs, at)
    proof next_limb(addend, at)
    column = limb_at(limbs, at) * factor + limb_at(addend, at) + carry
    proof pushed_limb(total, column % radix)
    total.push(column % radix)
    carry = column / radix
  }

  if carry > 0 { total.push(carry) }
  total
}

// A number has zeros above its highest limb.
fn limb_at(limbs: [Limb], at: Size) -> Limb { limbs.get(at) else 0 }

fn trimmed(take limbs: List<Limb>) -> Natural {
  claim result.value() == value_of(old limbs)

  while limbs.last() == 0 {
    decreases limbs.size

    proof pushed_limb(limbs[..limbs.size - 1], 0)
    _ = limbs.pop()
  }

  Natural { limbs }
}

// The number that this stands for, in the exact arithmetic of claims.
pub spec fn Natural.value(self) -> Int { value_of(@limbs) }

pub spec fn multiplied(factors: [Size]) -> Int {
  last = factors.last() else return 1
  multiplied(factors[..factors.size - 1]) * last
}

pub proof fn multiplied_from_the_front(factors: [Size]) {
  require factors.size > 0
  claim multiplied(factors) == factors[0] * multiplied(factors[1..])

  if factors.size > 1 { multiplied_from_the_front(factors[..factors.size - 1]) }
}

// Moving some factors from one product to another leaves the product of the two as it was.
pub proof fn multiplied_across(first: [Size], second: [Size], count: Int) {
  require 0 <= count <= second.size
  decreases count
  claim multiplied(first + second[..count]) * multiplied(second[count..])
    == multiplied(first) * multiplied(second)

  if count > 0 {
    multiplied_across(first, second, count - 1)
    multiplied_from_the_front(second[count - 1..])
  }
}

spec fn value_of(limbs: [Limb]) -> Int {
  claim result >= 0

  if limbs.size == 0 { 0 } else { limbs[0] + radix * value_of(limbs[1..]) }
}

spec fn is_trimmed(limbs: [Limb]) -> Bool { limbs.size == 0 or limbs[limbs.size - 1] != 0 }

// The number that's left when the limbs below `at` are dropped.
spec fn value_from(limbs: [Limb], at: Int) -> Int {
  if 0 <= at < limbs.size { value_of(limbs[at..]) } else { 0 }
}

// What a 1 is worth at this position.
pub spec fn weight(at: Int) -> Int {
  if at <= 0 { 1 } else { radix * weight(at - 1) }
}

proof fn next_limb(limbs: [Limb], at: Int) {
  require at >= 0
  claim value_from(limbs, at) == (limbs.get(at) else 0) + radix * value_from(limbs, at + 1)
}

proof fn pushed_limb(limbs: [Limb], limb: Limb) {
  claim value_of(limbs + [limb]) == value_of(limbs) + weight(limbs.size) * limb

  if limbs.size > 0 { pushed_limb(limbs[1..], limb) }
}

proof fn higher_limbs_are_no_larger(limbs: [Limb], at: Int) {
  require 0 <= at <= limbs.size
  claim value_of(limbs[at..]) <= value_of(limbs)

  if at > 0 { higher_limbs_are_no_larger(limbs, at - 1) }
}

proof fn one_form(a: [Limb], b: [Limb]) {
  require is_trimmed(a), is_trimmed(b), value_of(a) == value_of(b)
  claim a == b

  if b.size > 0 { higher_limbs_are_no_larger(b, b.size - 1) }
  if a.size > 0 and b.size > 0 { one_form(a[1..], b[1..]) }
}

pub proof fn equality_compares_values(a: Natural, b: Natural) {
  claim (a == b) == (a.value() == b.value())

  if a.value() == b.value() { one_form(a.limbs, b.limbs) }
}
