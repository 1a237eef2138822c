fn message(problem: Problem) -> Text { "{problem}" }

test message {
  :no_conditions              => "a study needs at least one condition"
  :blank_condition            => "a condition needs a name"
  :repeated_condition("cola") => "condition cola is listed twice"
  :bad_random_number(7, 4)    => "a random number had to be at least 0 and below 4, but was 7"
  :already_enrolled("ann")    => "participant ann has enrolled before"
  :not_enrolled("ann")        => "participant ann hasn't enrolled"
  :already_completed("ann")   => "participant ann has already finished"
  :already_abandoned("ann")   => "participant ann has already dropped out"
  :already_excluded("ann")    => "participant ann has already been excluded"
  :still_active("ann")        => "participant ann hasn't finished"
  :blank_reason               => "an exclusion needs a reason"
  :already_active("ann")      => "participant ann is already active"
  :place_taken("ann", "bo")   => "participant ann's place has gone to bo"
  :no_groups                  => "a plan needs at least one group"
  :blank_group                => "a group needs a name"
  :repeated_group("north")    => "group north is listed twice"
  :bad_quota(8, 6)            => "a quota has to be a positive multiple of 6, up to a billion, but was 8"
  :quota_too_low(4, 3)        => "a quota of 4 doesn't cover the 3 sets that have been opened"
  :unknown_group("North")     => "there's no group North"
  :group_is_waiting("north")  => "group north is full, but not everyone in it has finished"
  :group_is_done("north")     => "group north has met its quota"
}
