part of counterbalance

proof fn a_full_roster_has_replaced_every_dropout(study: Study) {
  require study.roster.next_slot / study.set_size() == study.sets.size

  claim study.has_replaced_every_dropout()

  prove every id, entry in study.roster.entries {
    study.roster.holders[entry.slot] is some(other)
      and study.participant(other) is some(holder)
      and study.participant(id) is some(dropout)
      and holder.status != :abandoned
      and holder.set == dropout.set
      and holder.place == dropout.place
  }
}
