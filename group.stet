// A group of a plan is a study of its own, with a name and a quota.

part of counterbalance

pub const max_quota = 1_000_000_000

pub type Quota = Int where 1 <= it <= max_quota

pub type Group {
  pub readonly name: Text,
  // How many usable results are wanted.
  pub readonly quota: Quota,
  // The group's own sets and participants.
  pub readonly study: Study,
}
  claim is_good_quota(@quota, @study)

fn checked_quota(quota: Int, study: Study) -> Quota fails Problem {
  claim succeeds == is_good_quota(quota, study)
  claim if succeeds { result == quota }

  size = study.set_size()
  if not 0 < quota <= max_quota or quota % size != 0 { fail :bad_quota(quota, size) }
  if quota / size < study.sets.size { fail :quota_too_low(quota, study.sets.size) }
  quota
}

// A positive multiple of the set size, at most a billion.
pub spec fn is_allowed_quota(quota: Int, set_size: Int) -> Bool {
  set_size > 0 and 0 < quota <= 1_000_000_000 and quota % set_size == 0
}

// The quota is allowed, and covers the sets that the study has opened.
pub spec fn is_good_quota(quota: Int, study: Study) -> Bool {
  is_allowed_quota(quota, study.set_size()) and study.sets.size * study.set_size() <= quota
}
