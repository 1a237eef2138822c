// How far each group of a plan is from its quota, and from balance.

part of counterbalance

pub data GroupReport {
  name: Text,
  quota: Quota,
  state: GroupState,
  to_recruit: Size,
  // The report on this group alone.
  report: Report,
}

// The numbers are totals over all of the groups.
pub data PlanReport {
  groups: List<GroupReport>,
  quota: Int,
  active: Int,
  completed: Int,
  abandoned: Int,
  excluded: Int,
  to_recruit: Int,
  // Whether every group is done.
  is_done: Bool,
}

pub fn Plan.report(self) -> PlanReport {
  groups = @groups.map(group => group.report())
  PlanReport {
    quota: groups.sum(group => group.quota),
    active: groups.sum(group => group.report.active),
    completed: groups.sum(group => group.report.completed),
    abandoned: groups.sum(group => group.report.abandoned),
    excluded: groups.sum(group => group.report.excluded),
    to_recruit: groups.sum(group => group.to_recruit),
    is_done: groups.all(group => group.state == :done),
    groups,
  }
}

pub fn Group.report(self) -> GroupReport {
  GroupReport {
    name: @name,
    quota: @quota,
    state: @state(),
    to_recruit: @to_recruit(),
    report: @study.report(),
  }
}

pub GroupReport is Shown {
  fn text(self) -> Text {
    heading = "{@name}: {@state.name}, {progress(@report.completed, @quota, @to_recruit)}"
    "{report.as_one_line(heading)}\n\n{@report}"
  }
}

pub PlanReport is Shown {
  fn text(self) -> Text {
    var parts = @groups.map(group => "{group}")
    parts.push("In all: {progress(@completed, @quota, @to_recruit)}")
    parts.join("\n\n")
  }
}

fn progress(completed: Int, quota: Int, to_recruit: Int) -> Text {
  "{completed} of {quota} completed, {to_recruit} to recruit"
}
