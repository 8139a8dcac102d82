// Exact amounts of Saudi riyals.

pub type Sar = Decimal(2)
pub type Amount = Sar where it >= 0

// A result doesn't fit in a Sar, which holds about 92 quadrillion riyals.
pub data TooLarge {}

pub fn add(a: Sar, b: Sar) -> Sar {
  claim if succeeds { result == a + b }

  a.checked_add(b) else fail TooLarge {}
}

pub fn total(amounts: [Sar]) -> Sar {
  claim if succeeds { result == amounts.sum() }

  var sum: Sar = 0
  for amount in amounts { sum = add(sum, amount) }
  sum
}

// `part / whole` of some halalas, rounded down, and never more than all of them.
pub spec fn portion(halalas: Int, part: Int, whole: Int) -> Int {
  if whole > 0 { halalas * min(part, whole) / whole } else { 0 }
}

// Returns `part / whole` of an amount. It rounds down, so only all of the work earns all of a
// budget.
pub fn share(amount: Amount, part: Int, whole: Int) -> Amount {
  require 0 <= part <= whole and whole > 0
  claim result <= amount
  claim result.units * whole <= amount.units * part < (result.units + 1) * whole
  claim result.units == portion(amount.units, part, whole)

  Sar.units(amount.units.mul_div(part, whole, :floor) else never)
}

expect share(100, 2, 3) == 66.66
expect share(100, 3, 3) == 100
expect add(Sar.units(Int.max_value()), 0.01) fails TooLarge {}
