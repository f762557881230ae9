// Sums of money that are kept by program.
import ./money { Amount, excess }
import ./problem { Problem }

pub type Balances = Map<Text, Amount>

// Something that isn't listed has nothing.
pub fn balance<K: Key>(balances: Map<K, Amount>, key: K) -> Amount { balances.get(key) else 0 }

// Takes each program's credit off its balance, as far as the balance goes.
pub fn less(balances: Balances, credits: Balances) -> Balances {
  claim every program: Text {
    balance(result, program) == max(balance(balances, program) - balance(credits, program), 0)
  }

  var left = Balances()
  for program, amount in balances { left[program] = excess(amount, balance(credits, program)) }
  left
}

// Adds up the items that have an amount. The programs are in the order of their first such item.
pub fn total_by_program<T>(
  items: [T],
  program_of: pure fn(T) -> Str,
  amount_of: pure fn(T) -> Amount?,
) -> Balances {
  claim if succeeds {
    every program: Text {
      balance(result, program).units == items.sum(item => if program_of(item) == program {
        (amount_of(item) else 0).units
      } else {
        0
      })
    }
  }

  var totals = Balances()
  for item in items {
    amount = amount_of(item) else continue
    edit total = totals.get_or_insert(program_of(item), 0)
    total = total.checked_add(amount) else fail Problem.totals_too_large
  }

  totals
}
