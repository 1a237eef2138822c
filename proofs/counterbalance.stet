part of counterbalance

// A set and a place name one slot.
proof fn slot_is_held(study: Study, set: Int, place: Int) {
  require 0 <= set, 0 <= place < study.set_size()

  slot = set * study.set_size() + place
  claim study.is_held(set, place)
    == (slot < study.roster.holders.size and study.roster.holders[slot] is not none)

  prove slot / study.set_size() == set and slot % study.set_size() == place
  if slot < study.roster.holders.size and study.roster.holders[slot] is some(id) {
    prove study.participant(id) is some(person) and person.set == set and person.place == place
  }
}

proof fn next_slot_is_earliest_free(study: Study) {
  size = study.set_size()
  (set, place) = (study.roster.next_slot / size, study.roster.next_slot % size)
  claim study.is_earliest_free(set, place)

  slot_is_held(study, set, place)
  prove every earlier in 0..place { study.is_held(set, earlier) } by {
    slot_is_held(study, set, earlier)
  }

  prove every earlier_set in 0..set {
    every any_place in 0..size { study.is_held(earlier_set, any_place) }
  } by {
    slot_is_held(study, earlier_set, any_place)
  }
}

proof fn a_full_roster_has_replaced_every_dropout(study: Study) {
  require study.roster.next_slot / study.set_size() == study.sets.size

  claim study.has_replaced_every_dropout()

  prove every id, entry in study.roster.entries {
    study.roster.holders[entry.slot] is some(other)
      and study.participant(other) is some(holder)
      and study.participant(id) is some(dropout)
      and holder.status != :abandoned
      and holder.set == dropout.set
      and holder.place == dropout.place
  }
}
