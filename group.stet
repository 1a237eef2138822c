// A group of a plan is a study of its own, with a name and a quota.

part of counterbalance

pub const max_quota = 1_000_000_000

pub type Quota = Int where 1 <= it <= max_quota

// A group that's waiting is full, but will have a place if someone drops out.
pub type GroupState = open | waiting | done

pub type Group {
  pub readonly name: Text,
  // How many usable results are wanted.
  pub readonly quota: Quota,
  // The group's own sets and participants.
  pub readonly study: Study,
}
  claim is_good_quota(@quota, @study)

// The quota, less those who are active or completed.
pub fn Group.to_recruit(self) -> Size {
  spec people = @study.participants()
  claim result
    == @quota
      - people.count(person => person.status == :active)
      - people.count(person => person.status == :completed)

  proof roster_counts_people(@study)
  @quota - @study.roster.active - @study.roster.completed
}

pub fn Group.state(self) -> GroupState {
  claim (result == :open) == (@to_recruit() > 0)
  claim (result == :done)
    == (@study.participants().count(person => person.status == :completed) == @quota)

  if @to_recruit() > 0 { return :open }
  if @study.roster.completed == @quota { :done } else { :waiting }
}

fn Group.enroll<E>(edit self, id: Str, random_below: fn(Int) -> Int fails E) -> Participant
    fails Problem | E {
  claim if fails { identical(self, old self) }
  claim if (old self).state() == :open and (old @study).participant(id) is none {
    fails Problem.bad_random_number(..) or not fails Problem
  }

  claim if (old self).state() == :waiting { fails Problem.group_is_waiting(_) }
  claim if (old self).state() == :done { fails Problem.group_is_done(_) }
  claim if succeeds {
    (old self).state() == :open and is_enrollment(old self, self, id, result)
  }

  proof open_group_has_room(self)
  match @state() {
    :open => @study.enroll(id, random_below)
    :waiting => fail Problem.group_is_waiting(@name)
    :done => fail Problem.group_is_done(@name)
  }
}

fn checked_quota(quota: Int, study: Study) -> Quota fails Problem {
  claim succeeds == is_good_quota(quota, study)
  claim if succeeds { result == quota }

  size = study.set_size()
  if not 0 < quota <= max_quota or quota % size != 0 { fail :bad_quota(quota, size) }
  if quota / size < study.sets.size { fail :quota_too_low(quota, study.sets.size) }
  quota
}

// A positive multiple of the set size, at most a billion.
pub spec fn is_allowed_quota(quota: Int, set_size: Int) -> Bool {
  set_size > 0 and 0 < quota <= 1_000_000_000 and quota % set_size == 0
}

// The quota is allowed, and covers the sets that the study has opened.
pub spec fn is_good_quota(quota: Int, study: Study) -> Bool {
  is_allowed_quota(quota, study.set_size()) and study.sets.size * study.set_size() <= quota
}

// A newcomer has joined the group by a study's rules, and nothing else about it has changed.
pub spec fn is_enrollment(before: Group, after: Group, id: Text, newcomer: Participant) -> Bool {
  after.name == before.name
    and after.quota == before.quota
    and after.study.conditions == before.study.conditions
    and before.study.sets.is_prefix_of(after.study.sets)
    and after.study.participant(id) == newcomer
    and after.study.ids() == before.study.ids() + [id]
    and newcomer.status == :active
    and (every other: Text {
      other == id or after.study.participant(other) == before.study.participant(other)
    })
    and before.study.goes_next(newcomer.set, newcomer.place)
    and (after.study.sets.size > before.study.sets.size) == before.study.is_full()
    and (after.study.sets.size == before.study.sets.size
      or before.study.has_reissued_every_freed_order())
}
