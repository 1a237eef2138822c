// Why a call was refused.
pub type Problem =
  | no_conditions
  | blank_condition
  | repeated_condition(name: Text)
  | bad_random_number(number: Int, limit: Int)
  | already_enrolled(id: Text)
  | not_enrolled(id: Text)
  | already_completed(id: Text)
  | already_abandoned(id: Text)
  | already_excluded(id: Text)
  | still_active(id: Text)
  | blank_reason
  | already_active(id: Text)
  | place_taken(id: Text, holder: Text)
  | no_groups
  | blank_group
  | repeated_group(name: Text)
  | bad_quota(quota: Int, set_size: Int)
  | quota_too_low(quota: Int, opened_sets: Int)
  | unknown_group(name: Text)
  | group_is_waiting(name: Text)
  | group_is_done(name: Text)

pub Problem is Shown {
  fn text(self) -> Text {
    match self {
      :no_conditions => "a study needs at least one condition"
      :blank_condition => "a condition needs a name"
      :repeated_condition(name) => "condition {name} is listed twice"
      :bad_random_number(number, limit) =>
        "a random number had to be at least 0 and below {limit}, but was {number}"
      :already_enrolled(id) => "participant {id} has enrolled before"
      :not_enrolled(id) => "participant {id} hasn't enrolled"
      :already_completed(id) => "participant {id} has already finished"
      :already_abandoned(id) => "participant {id} has already dropped out"
      :already_excluded(id) => "participant {id} has already been excluded"
      :still_active(id) => "participant {id} hasn't finished"
      :blank_reason => "an exclusion needs a reason"
      :already_active(id) => "participant {id} is already active"
      :place_taken(id, holder) => "participant {id}'s place has gone to {holder}"
      :no_groups => "a plan needs at least one group"
      :blank_group => "a group needs a name"
      :repeated_group(name) => "group {name} is listed twice"
      :bad_quota(quota, set_size) =>
        "a quota has to be a positive multiple of {set_size}, up to a billion, but was {quota}"
      :quota_too_low(quota, opened_sets) =>
        "a quota of {quota} doesn't cover the {opened_sets} sets that have been opened"
      :unknown_group(name) => "there's no group {name}"
      :group_is_waiting(name) => "group {name} is full, but not everyone in it has finished"
      :group_is_done(name) => "group {name} has met its quota"
    }
  }
}
