// Checks a plan against a plain model. Each group is modeled as a quota and a separate study, which
// model.tests checks, and whose people are counted afresh for each question.

import counterbalance { GroupState, Member, Plan, Problem, Status, Study }
import json
import random
import ./helpers { numbered_conditions }

data Site { name: Text, quota: Int, study: Study }

// `arrivals` has each person's id and the number of their site.
data Model { sites: List<Site>, arrivals: List<(Text, Int)> = [] }

fn Site.count(self, status: Status) -> Int {
  @study.participants().count(person => person.status == status)
}

fn Site.to_recruit(self) -> Int { @quota - @count(:active) - @count(:completed) }

fn Site.state(self) -> GroupState {
  if @to_recruit() > 0 { :open } else if @count(:completed) == @quota { :done } else { :waiting }
}

// The plan and the model draw from copies of one generator, which have to stay in step.
fn enroll(edit plan: Plan, edit model: Model, id: Str, number: Int, edit rng: random.Rng) {
  edit site = model.sites[number]
  refusal: Problem? = if model.arrivals.any(arrival => arrival.0 == id) {
    :already_enrolled(id)
  } else {
    match site.state() {
      :open => none
      :waiting => :group_is_waiting(site.name)
      :done => :group_is_done(site.name)
    }
  }

  var same_rng = copy rng
  if refusal is some(problem) {
    expect plan.enroll(id, site.name, limit => rng.below(limit)) fails problem
  } else {
    expect plan.enroll(id, site.name, limit => rng.below(limit))
      == site.study.enroll(id, limit => same_rng.below(limit))
    model.arrivals.push((id, number))
  }

  expect rng.below(1 << 40) == same_rng.below(1 << 40)
}

type Ending = complete | abandon | exclude

fn end(edit plan: Plan, edit model: Model, at: Int, ending: Ending) {
  (id, number) = model.arrivals[at]
  edit study = model.sites[number].study
  var refusals = List<Problem>()
  match ending {
    :complete => {
      plan.complete(id) catch problem { refusals.push(problem) }
      study.complete(id) catch problem { refusals.push(problem) }
    }
    :abandon => {
      plan.abandon(id) catch problem { refusals.push(problem) }
      study.abandon(id) catch problem { refusals.push(problem) }
    }
    :exclude => {
      plan.exclude(id, "{id} had a cold") catch problem { refusals.push(problem) }
      study.exclude(id, "{id} had a cold") catch problem { refusals.push(problem) }
    }
  }

  expect refusals.is_empty() or (refusals is [one, other] and one == other)
}

fn reinstate(edit plan: Plan, edit model: Model, at: Int) {
  (id, number) = model.arrivals[at]
  person = model.sites[number].study.reinstate(id) catch problem {
    expect plan.reinstate(id) fails problem
    return
  }

  expect plan.reinstate(id) == person
}

fn set_quota(edit plan: Plan, edit site: Site, quota: Int) {
  size = site.study.set_size()
  if quota <= 0 or quota % size != 0 {
    expect plan.set_quota(site.name, quota) fails :bad_quota(quota, size)
  } else if quota < site.study.sets.size * size {
    expect plan.set_quota(site.name, quota) fails :quota_too_low(..)
  } else {
    plan.set_quota(site.name, quota)
    site.quota = quota
  }
}

fn check(plan: Plan, model: Model) {
  expect plan.members() == model.arrivals.map(((id, number)) => Member {
    group: model.sites[number].name,
    participant: model.sites[number].study.participant(id) else panic("they enrolled there"),
  })

  report = plan.report()
  expect report.groups.size == model.sites.size
  for number, site in model.sites {
    group = report.groups[number]
    expect plan.group(site.name)?.study == site.study and group.report == site.study.report()
    expect (group.name, group.quota, group.state) == (site.name, site.quota, site.state())
    expect group.to_recruit == site.to_recruit() >= 0
    expect group.state != :done or group.report.is_balanced
  }

  expect [report.active, report.completed, report.abandoned, report.excluded]
    == [Status.active, Status.completed, Status.abandoned, Status.excluded].map(
      status => model.sites.sum(site => site.count(status))
    )
  expect report.quota == model.sites.sum(site => site.quota)
  expect report.to_recruit == model.sites.sum(site => site.to_recruit())
  expect report.is_done == model.sites.all(site => site.state() == :done)
}

type ConditionCount = Int where 1 <= it <= 4
type Crowd = Int where 1 <= it <= 5
type NewQuota = Int where -1 <= it <= 12

// A u8 picks a group, or one of those who have enrolled.
type Step =
  | enroll(u8, Crowd)
  | enroll_again(u8, u8)
  | end(u8, Ending)
  | reinstate(u8)
  | complete_all
  | add_group
  | set_quota(u8, NewQuota)
  | reload

fn take_step(edit plan: Plan, edit model: Model, step: Step, edit rng: random.Rng) {
  (sites, people) = (model.sites.size, model.arrivals.size)
  match step {
    :enroll(site, crowd) => for _ in 0..crowd {
      enroll(edit plan, edit model, "p{model.arrivals.size}", Int(site) % sites, edit rng)
    }
    :enroll_again(site, pick) => if people > 0 {
      enroll(edit plan, edit model, "p{Int(pick) % people}", Int(site) % sites, edit rng)
    }
    :end(pick, ending) => if people > 0 { end(edit plan, edit model, Int(pick) % people, ending) }
    :reinstate(pick) => if people > 0 { reinstate(edit plan, edit model, Int(pick) % people) }
    :complete_all => for at in 0..people { end(edit plan, edit model, at, :complete) }
    :add_group => {
      plan.add_group("site {sites}", plan.set_size())
      model.sites.push(Site {
        name: "site {sites}",
        quota: plan.set_size(),
        study: Study(plan.conditions),
      })
    }
    :set_quota(site, quota) => set_quota(edit plan, edit model.sites[Int(site) % sites], quota)
    :reload => {
      loaded = json.decode_saved<Plan>(json.encode(plan))
      expect loaded == plan
      plan = loaded
    }
  }
}

// With nobody active, a group's recruits get the orders that its report lists, and then fill it.
fn recruit_by_report(edit plan: Plan, name: Str, edit rng: random.Rng) {
  before = plan.group(name)?.report() else panic("it's one of the plan's groups")
  var orders = List<List<Text>>()
  for number in 0..before.to_recruit {
    recruit = plan.enroll("{name}, recruit {number}", name, limit => rng.below(limit))
    plan.complete(recruit.id)
    orders.push(recruit.order)
  }

  needed = before.report.needed_orders
  expect orders[..needed.size].sorted() == needed.sorted()
}

test "a plan agrees with separate studies, and recruiting by its report finishes it" (
  count: ConditionCount,
  seed: u8,
  steps: List<Step>,
) {
  study = Study(numbered_conditions(count))
  quotas: List<(Text, Int)> = [("north", study.set_size()), ("south", 2 * study.set_size())]
  var plan = Plan(study.conditions, quotas), rng = random.new(seed)
  var model = Model { sites: quotas.map(((name, quota)) => Site { name, quota, study }) }
  for step in steps + [:complete_all] {
    take_step(edit plan, edit model, step, edit rng)
    check(plan, model)
  }

  for site in model.sites { recruit_by_report(edit plan, site.name, edit rng) }
  expect plan.report().is_done and plan.report().groups.all(group => group.report.is_balanced)
}
