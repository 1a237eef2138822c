// Laws of the package, in terms of what its users can call. Nothing imports this file.

import ./counterbalance { Study }

// Nobody who is active or has finished shares their place in a set with anyone but a dropout.
pub proof fn an_order_has_one_holder(study: Study, id: Text, other_id: Text) {
  claim if study.participant(id) is some(one) and study.participant(other_id) is some(other) {
    id == other_id
      or one.status == :abandoned
      or other.status == :abandoned
      or one.set != other.set
      or one.place != other.place
  }
}

pub proof fn an_order_comes_from_its_set(study: Study, id: Text) {
  claim if study.participant(id) is some(person) {
    person.id == id
      and study.sets.get(person.set) is some(orders)
      and orders.get(person.place) == person.order
  }
}

// A function that takes a closure is proved only for the closures that the package gives it. This
// one stands for any source of numbers: it may return any Int at all, or fail.
pub port Numbers {
  next(limit: Int) -> Int?
}

pub data OutOfNumbers {}

pub fn enroll_with_any_numbers(edit study: Study, id: Str) {
  _ = study.enroll(id, limit => Numbers.next(limit) else fail OutOfNumbers {})
}

// With numbers that are in range, no newcomer is turned away.
pub fn enroll_with_good_numbers(edit study: Study, id: Str) {
  claim succeeds == ((old study).participant(id) is none)

  _ = study.enroll(id, limit => Random.below(limit))
}
