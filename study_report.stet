// Works out a study's report. What a report holds, and how it prints, is in report.stet.

part of counterbalance

pub fn Study.report(self) -> Report {
  // The tables and the verdict are of exactly the orders that were finished.
  spec seen = finished_orders(@participants())
  claim result.conditions == @conditions and result.completed == seen.size
  claim is_tally_of(result.position_counts, result.neighbor_counts, seen, @conditions)
  claim result.is_balanced == is_balanced(seen, @conditions, seen.size / @conditions.size)

  claim result.active == @participants().count(person => person.status == :active)
  claim result.abandoned == @participants().count(person => person.status == :abandoned)
  claim result.excluded == @participants().count(person => person.status == :excluded)

  // Finishing every order that's unfinished restores balance.
  spec unfinished = unfinished_orders(@sets, @participants())
  claim result.completions_to_finish == unfinished.size
  claim is_balanced_set(seen + unfinished, @conditions)

  // Those that aren't with an active participant are waiting for a recruit.
  claim result.completions_to_finish == @sets.size * @set_size() - result.completed
  claim result.completions_to_finish >= result.active
  claim (result.completions_to_finish == result.active) == @is_full()

  // So does finishing just the orders that it asks for. It asks for none if there's balance
  // already, and for none more often than it's unfinished.
  claim is_balanced_set(seen + result.needed_orders, @conditions)
  claim result.needed_orders.is_empty() == result.is_balanced
  claim every order in result.needed_orders {
    result.needed_orders.count_of(order) <= unfinished.count_of(order)
  }

  claim marks_active_orders(result.under_way, result.needed_orders, @participants())

  proof roster_counts_people(self)
  proof finished_and_unfinished_are_all(self, @participants())

  people = @participants()
  finished = people.filter(person => person.status == :completed).map(person => person.order)
  counts = Tally.of(finished, @conditions)

  // Parts of different sets can happen to balance each other, and then nothing is needed.
  needed_orders = if counts.is_balanced { [] } else { @orders_for_whole_sets() }
  Report {
    conditions: @conditions,
    active: @roster.active,
    completed: @roster.completed,
    abandoned: people.count(person => person.status == :abandoned),
    excluded: people.count(person => person.status == :excluded),
    position_counts: counts.positions,
    neighbor_counts: counts.neighbors,
    is_balanced: counts.is_balanced,
    under_way: mark_under_way(needed_orders, people),
    needed_orders,
    completions_to_finish: @sets.size * @set_size() - @roster.completed,
  }
}

fn Study.orders_for_whole_sets(self) -> List<Order> {
  spec seen = finished_orders(@participants())
  claim is_balanced_set(seen + result, @conditions)
  claim every order: Order {
    (seen + result).count_of(order) <= all_orders(@sets).count_of(order)
  }

  needed = whole_sets.missing_orders(
    @sets,
    @set_size(),
    @vacancies.slots,
    @roster,
    proof_only(@conditions),
  )

  spec by_place = whole_sets.finished_in(@sets, @set_size(), @roster)
  proof roster_agrees_with_people(self)
  proof balance.reordering_keeps_balance(seen + needed, by_place + needed, @conditions)
  needed
}

// Each active person marks the earliest copy of their order that has no mark yet.
fn mark_under_way(needed_orders: [Order], people: [Participant]) -> List<Bool> {
  claim marks_active_orders(result, needed_orders, people)

  if needed_orders.is_empty() { return [] }
  var marks_left = Map<[Text], Int>()
  for done, person in people {
    invariant every order in needed_orders {
      (marks_left.get(order) else 0) == active_with(people[..done], order)
    }

    if person.status == :active { marks_left.increment(person.order) }
  }

  var marks = List<Bool>()
  for done, order in needed_orders {
    invariant marks_active_orders(marks, needed_orders[..done], people)
    invariant every other in needed_orders {
      (marks_left.get(other) else 0)
        == max(active_with(people, other) - needed_orders[..done].count_of(other), 0)
    }

    if edit marks_left.get(order) is some(left) and left > 0 {
      left -= 1
      marks.push(true)
    } else {
      marks.push(false)
    }
  }

  marks
}

pub spec fn finished_orders(people: [Participant]) -> [Order] {
  people.filter(person => person.status == :completed).map(person => person.order)
}

// The orders of these sets that none of these people has finished.
pub spec fn unfinished_orders(sets: [List<Order>], people: [Participant]) -> [Order] {
  orders_where(sets, (set, place) => not has_finisher(people, set, place))
}

pub spec fn has_finisher(people: [Participant], set: Int, place: Int) -> Bool {
  any person in people {
    person.status == :completed and person.set == set and person.place == place
  }
}

// A line is marked just if more active people have its order than there are earlier lines for it.
pub spec fn marks_active_orders(marks: [Bool], orders: [Order], people: [Participant]) -> Bool {
  marks.size == orders.size and every at, order in orders {
    marks[at] == (orders[..at].count_of(order) < active_with(people, order))
  }
}

pub spec fn active_with(people: [Participant], order: Order) -> Int {
  people.count(person => person.status == :active and person.order == order)
}
