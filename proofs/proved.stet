part of proved

spec fn count_with(study: Study, status: Status) -> Int {
  study.participants().count(person => person.status == status)
}

proof fn count_marks(marks: [Bool], orders: [Order], people: [Participant], order: Order) {
  require marks_active_orders(marks, orders, people)

  claim marked_count(marks, orders, order)
    == min(active_with(people, order), orders.count_of(order))

  last = orders.size - 1
  if last >= 0 { count_marks(marks[..last], orders[..last], people, order) }
}

proof fn one_more_has_finished(before: [Participant], after: [Participant], id: Text) {
  require before.all_distinct(person => person.id),
    after == with_status(before, id, :completed, none)
  require any person in before { person.id == id and person.status == :active }

  claim after.count(person => person.status == :active)
    == before.count(person => person.status == :active) - 1
  claim after.count(person => person.status == :completed)
    == before.count(person => person.status == :completed) + 1

  if before.find_where(person => person.id == id) is some(at) {
    prove after
      == before.with_item_at(at, Participant { ..before[at], status: :completed, reason: none })
  }
}
