// Rolls work packages up into projects, programs and the whole portfolio. Only this module can
// build a total, so the claims on these types hold for every total that's reported.
part rules/dates, rules/totals, rules/unapproved, proofs/matching, proofs/tracking

import time { Date }
import ./baseline { Baseline }
import ./earning
import ./figures { Figures }
import ./health { Health, Policy, Signals }
import ./money
import ./ratio { Threshold }
import ./schedule { Schedule }
import ./staleness { Staleness }
import ./tracking { Stage, Tracking }
import ./work

// A package, or a summary of the parts below it.
pub type Part {
  pub readonly code: Text,
  pub readonly name: Text,
  pub readonly amounts: Figures,
  pub readonly is_package: Bool,
  pub readonly parts: List<Part> = [],
}
  claim if @is_package {
    @parts.is_empty()
  } else {
    figures.is_sum(@amounts, @parts.map(part => part.amounts))
  }

// How a project, a program or the portfolio is doing.
pub type Standing {
  pub readonly amounts: Figures,
  pub readonly dates: Schedule?,
  pub readonly signals: Signals,
  pub readonly health: Health,
}
  claim @signals.cost == @amounts.cost_index() and @signals.schedule == @amounts.schedule_index()
  claim if @dates is some(dates) and dates.start <= dates.finish {
    @signals.time is some(index)
      and index.numerator == dates.due - dates.start + 1
      and index.denominator == dates.finish - dates.start + 1
  } else {
    @signals.time is none
  }
  claim if @signals.is_stale { @health is not :healthy }
  claim if @amounts.earned > 0 and @amounts.actual == 0 { @health is :at_risk | :critical }

pub type Project {
  pub readonly code: Text,
  pub readonly name: Text,
  pub readonly standing: Standing,
  pub readonly parts: List<Part>,
  pub readonly staleness: Staleness,
}
  claim figures.is_sum(@standing.amounts, @parts.map(part => part.amounts))

pub type Program {
  pub readonly name: Text,
  pub readonly standing: Standing,
  pub readonly projects: List<Project>,
}
  claim is_total(@standing, @projects.map(project => project.standing))

pub type Portfolio {
  pub readonly as_of: Date,
  pub readonly policy: Policy,
  pub readonly standing: Standing,
  pub readonly programs: List<Program>,
}
  claim is_total(@standing, @programs.map(program => program.standing))

// A package's records are each valid, but make no sense together on the report's date.
pub data BadPackage { project: Text, package: Text, reason: Text }

pub fn assess(programs: [work.Program], as_of: Date, policy: Policy) -> Portfolio {
  claim if succeeds { result.as_of == as_of and result.policy == policy }
  claim if succeeds {
    result.standing.is_graded(as_of, policy) and result.standing.keeps_work_open(as_of)
  }

  claim if succeeds {
    result.programs.size == programs.size
      and every i in 0..programs.size { result.programs[i].assesses(programs[i], as_of, policy) }
  }

  assessed = programs.map(program => assess_program(program, as_of, policy))
  standing = combine(assessed.map(program => program.standing), as_of, policy)
  Portfolio { as_of, policy, standing, programs: assessed }
}

fn assess_program(program: work.Program, as_of: Date, policy: Policy) -> Program {
  claim if succeeds { result.assesses(program, as_of, policy) }

  projects = program.projects.map(project => assess_project(project, as_of, policy))
  standing = combine(projects.map(project => project.standing), as_of, policy)
  Program { name: program.name, standing, projects }
}

fn combine(members: [Standing], as_of: Date, policy: Policy) -> Standing {
  claim if succeeds {
    is_total(result, members) and result.is_graded(as_of, policy)
  }

  claim if succeeds and members.all(member => member.keeps_work_open(as_of)) {
    result.keeps_work_open(as_of)
  }

  amounts = figures.total(members.map(member => member.amounts))
  dates = combined_dates(members)
  Standing(amounts, dates, members.any(member => member.signals.is_stale), as_of, policy)
}

fn combined_dates(members: [Standing]) -> Schedule? {
  claim every member in members {
    if member.dates is some(own) {
      result is some(whole) and own.finish <= whole.finish and own.due <= whole.due
    }
  }

  schedule.spanning(members.filter_map(member => member.dates))
}

fn Standing.new(
  amounts: Figures,
  dates: Schedule?,
  is_stale: Bool,
  as_of: Date,
  policy: Policy,
) -> Standing {
  claim result.is_graded(as_of, policy)

  signals = Signals {
    cost: amounts.cost_index(),
    schedule: amounts.schedule_index(),
    time: dates?.time_index(),
    has_begun: has_begun(amounts),
    is_over_budget: amounts.overruns_by_more_than(policy.overrun_above),
    is_overdue: dates is some(known) and known.is_overdue(as_of),
    lacks_costs: amounts.earned > 0 and amounts.actual == 0,
    is_stale,
  }

  Standing { amounts, dates, signals, health: health.judge(signals, policy) }
}

// Work has begun if there's any sign of it, or if the plan says that there should be.
fn has_begun(amounts: Figures) -> Bool {
  amounts.planned > 0 or amounts.earned > 0 or amounts.claimed > 0 or amounts.actual > 0
}

fn assess_project(project: work.Project, as_of: Date, policy: Policy) -> Project {
  claim if succeeds { result.assesses(project, as_of, policy) }

  var packages = List<Tracking>()
  parts = measure_all(project.elements, project.code, as_of, edit packages)
  amounts = figures.total(parts.map(part => part.amounts))
  spec leaves = work.leaves(project.elements)
  prove tracks(packages, leaves, as_of)

  dates = project_dates(packages, amounts.budget, amounts.earned, as_of)
  proof tracking_bounds_the_finish(packages, leaves, dates, as_of)

  staleness = Staleness(packages, as_of, policy.stale_after)
  proof tracking_finds_old_updates(packages, leaves, as_of, policy.stale_after)
  proof tracking_finds_old_statements(packages, leaves, as_of, policy.stale_after)

  standing = Standing(amounts, dates, staleness.is_stale(), as_of, policy)
  Project { code: project.code, name: project.name, standing, parts, staleness }
}

fn project_dates(
  packages: [Tracking],
  budget: money.Amount,
  earned: money.Amount,
  as_of: Date,
) -> Schedule? {
  claim if succeeds and earned < budget and budget.units == tracked_budget(packages) {
    result is some(dates) and not dates.is_finished and dates.finish > as_of.day_number()
  }

  claim if succeeds and result is some(dates) {
    every package in packages { is_over_by(package, dates) }
  }

  last_finish = packages.filter_map(package => package.finished_on).max()
  finished_on = if earned == budget { last_finish } else { none }
  baselines = packages.map(package => package.baseline)
  dates = try schedule.of_work(baselines, earned, finished_on, as_of)
  if dates.is_finished {
    dates.after_closings(packages.filter_map(package => package.closing))
  } else {
    dates.after_effort(packages.filter_map(package => package.effort_end))
  }
}

// Also adds each package that it meets to `packages`.
fn measure_all(
  elements: [work.Element],
  project: Str,
  as_of: Date,
  edit packages: List<Tracking>,
) -> List<Part> {
  claim if succeeds {
    result.size == elements.size
      and every i in 0..elements.size { result[i].measures(elements[i], as_of) }
  }

  claim if succeeds {
    adds_tracking(old packages, packages, work.leaves(elements), as_of)
  }

  claim if succeeds {
    tracked_budget(packages)
      == tracked_budget(old packages) + result.sum(part => part.amounts.budget.units)
  }

  elements.map(element => measure(element, project, as_of, edit packages))
}

fn measure(
  element: work.Element,
  project: Str,
  as_of: Date,
  edit packages: List<Tracking>,
) -> Part {
  claim if succeeds { result.measures(element, as_of) }
  claim if succeeds {
    tracked_budget(packages) == tracked_budget(old packages) + result.amounts.budget.units
  }

  claim if succeeds {
    adds_tracking(old packages, packages, element.leaves(), as_of)
  }

  (code, name) = (element.code, element.name)
  match element.content {
    :summary(elements) => {
      parts = measure_all(elements, project, as_of, edit packages)
      Part {
        code,
        name,
        amounts: figures.total(parts.map(part => part.amounts)),
        is_package: false,
        parts,
      }
    }
    :package(package) => {
      amounts = figures.of_package(package, as_of)
      packages.push(track(code, package, amounts, as_of))
      Part { code, name, amounts, is_package: true }
    } catch failure {
      reason: Text = match failure {
        baseline.NegativeBudget(cut) =>
          "approved changes take the budget for {cut.month} below zero"
        figures.NegativeCost(_) => "credits exceed costs on {as_of}"
        figures.ExcessAdvance(_) => "the advance is above what's been paid on {as_of}"
        money.TooLarge(_) => "a total or a forecast is too large"
      }

      fail BadPackage { project, package: code, reason }
    }
  }
}

fn track(code: Str, package: work.Package, amounts: Figures, as_of: Date) -> Tracking {
  claim if succeeds and figures.of_package(package, as_of) returns own and own == amounts {
    follows(result, work.Leaf { code, package }, as_of)
  }

  approved = Baseline(package.budget, package.changes, as_of) catch _ {
    panic("the amounts came from this baseline")
  }

  is_level_of_effort = package.method is :level_of_effort
  Tracking {
    code,
    stage: if not has_begun(amounts) {
      :waiting
    } else if amounts.earned < amounts.budget {
      :under_way
    } else {
      :finished
    },
    is_level_of_effort,
    last_update: earning.latest(package.updates, as_of)?.date,
    last_statement: package.statement_on(as_of)?.date,
    finished_on: earning.finished_on(package.method, package.updates, approved, as_of),
    closing: earning.closing(package.method, package.updates, approved),
    effort_end: if is_level_of_effort { approved.plan_end() } else { none },
    baseline: approved,
  }
}
