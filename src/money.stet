// Sums of money, in whole cents.

// A sum that may be negative, such as the difference between a payment and an award.
pub type Money = Decimal(2)

// A sum that is paid, owed or waived.
pub type Amount = Money where it >= 0

// Returns how far `value` is above `floor`, or 0 if it isn't above it.
pub fn excess(value: Money, floor: Amount) -> Amount {
  if value > floor { value - floor } else { 0 }
}

// Returns none if the total is too large to be money.
pub fn total(amounts: [Amount]) -> Amount? {
  claim if result is some(sum) { sum == amounts.sum() }

  var so_far: Amount = 0
  for amount in amounts { so_far = try so_far.checked_add(amount) }
  so_far
}

expect excess(5.25, 2) == 3.25
expect excess(2, 2) == 0
expect excess(-1, 2) == 0
expect total([1.50, 2]) == 3.50
expect total([Money.units(Int.max_value()), 0.01]) is none
