// How far each group of a plan is from its quota, and from balance.

part of counterbalance

pub data GroupReport {
  name: Text,
  quota: Quota,
  state: GroupState,
  to_recruit: Size,
  // The report on this group alone.
  report: Report,
}

// The numbers are totals over all of the groups.
pub data PlanReport {
  groups: List<GroupReport>,
  quota: Int,
  active: Int,
  completed: Int,
  abandoned: Int,
  excluded: Int,
  to_recruit: Int,
  // Whether every group is done.
  is_done: Bool,
}

pub fn Plan.report(self) -> PlanReport {
  claim result.groups.size == @groups.size
  claim every number, group in @groups {
    if group.report() returns alone { result.groups[number] == alone }
  }

  claim result.quota == result.groups.sum(group => group.quota)
  claim result.to_recruit == result.groups.sum(group => group.to_recruit)
  claim result.active == result.groups.sum(group => group.report.active)
  claim result.completed == result.groups.sum(group => group.report.completed)
  claim result.abandoned == result.groups.sum(group => group.report.abandoned)
  claim result.excluded == result.groups.sum(group => group.report.excluded)
  claim result.is_done == every group in result.groups { group.state == :done }

  var groups = List<GroupReport>()
  for done, group in @groups {
    invariant groups.size == done
      and every number, summary in groups { is_small(summary, @groups[number]) }
    invariant every number, summary in groups {
      if @groups[number].report() returns alone { summary == alone }
    }

    groups.push(group.report())
  }

  proof totals_are_small(self, groups)
  PlanReport {
    quota: groups.sum(group => group.quota),
    active: groups.sum(group => group.report.active),
    completed: groups.sum(group => group.report.completed),
    abandoned: groups.sum(group => group.report.abandoned),
    excluded: groups.sum(group => group.report.excluded),
    to_recruit: groups.sum(group => group.to_recruit),
    is_done: groups.all(group => group.state == :done),
    groups,
  }
}

pub fn Group.report(self) -> GroupReport {
  claim result.name == @name and result.quota == @quota and result.report == @study.report()
  claim result.state == @state() and result.to_recruit == @to_recruit()

  // The quota is never passed, and a group that's done is balanced.
  claim result.report.active + result.report.completed + result.to_recruit == @quota
  claim (result.state == :done) == (result.report.completed == @quota)
  claim result.state != :done or result.report.is_balanced

  // There's room to finish every opened set.
  claim result.report.completions_to_finish - result.report.active <= result.to_recruit
  claim max(result.report.abandoned, result.report.excluded) <= @study.roster.entries.size

  GroupReport {
    name: @name,
    quota: @quota,
    state: @state(),
    to_recruit: @to_recruit(),
    report: @study.report(),
  }
}

pub GroupReport is Shown {
  fn text(self) -> Text {
    standing = "{@state.name}, {progress(@report.completed, @quota, @to_recruit)}"
    "{layout.as_printed(@name)}: {standing}\n\n{@report}"
  }
}

pub PlanReport is Shown {
  fn text(self) -> Text {
    var parts = @groups.map(group => "{group}")
    parts.push("In all: {progress(@completed, @quota, @to_recruit)}")
    parts.join("\n\n")
  }
}

fn progress(completed: Int, quota: Int, to_recruit: Int) -> Text {
  "{completed} of {quota} completed, {to_recruit} to recruit"
}
