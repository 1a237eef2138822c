// A randomized Williams set. Chance decides which condition plays which part in the square, and the
// sequence in which the rows are handed out.

part proofs/order_set

import ./balance { Order, has_each_once, has_no_repeats, is_balanced_set }
import ./balance { neighbor_count, position_count }
import ./problem { Problem }
import ./williams

pub fn draw<E>(conditions: [Text], random_below: fn(Int) -> Int fails E) -> List<Order>
    fails Problem | E {
  proved require conditions.size > 0 and has_no_repeats(conditions)

  claim if succeeds { result.size == williams.set_size(conditions.size) }
  claim if succeeds { is_balanced_set(result, conditions) }

  var labels = copy conditions
  shuffle(edit labels, random_below)

  var orders = williams.rows(labels)
  spec rows = orders
  shuffle(edit orders, random_below)
  proof shuffling_keeps_balance(orders, rows, labels, conditions)
  orders
}

// The Fisher-Yates shuffle, in which each arrangement comes from exactly one sequence of numbers.
fn shuffle<T: Copy + Equal, E>(edit items: [T], random_below: fn(Int) -> Int fails E)
    fails Problem | E {
  claim is_permutation(items, old items)

  for last in reverse 1..items.size {
    number = random_below(last + 1)
    if not 0 <= number <= last { fail Problem.bad_random_number(number, last + 1) }
    items.swap(number, last)
  }
}
