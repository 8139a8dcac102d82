// Draws portfolios that sit on the edges of the rules. With round amounts, and dates next to the
// report's, an index often equals a threshold, an update is a day too old, and projects tie.
import random { Rng }
import ./model { Day, Halalas, Job, Kind, Order, Totals, Verdict }
import ./model_report { Request }

pub data Case { jobs: List<Job>, request: Request }

fn pick<T: Copy>(edit rng: Rng, choices: [T]) -> T { choices[rng.below(choices.size)] }

pub fn draw_case(edit rng: Rng) -> Case {
  (at_risk_below, critical_below) =
    pick(edit rng, [(95, 85), (95, 85), (100, 50), (80, 80), (50, 0), (0, 0)])
  request = Request {
    today: pick(edit rng, [0, 15, 29, 30, 30, 30, 31, 61, 61, 91, 120]),
    stale_after: pick(edit rng, [35, 10, 0]),
    at_risk_below,
    critical_below,
    overrun_above: pick(edit rng, [10, 0, 25, 25, 100, 100, 1000]),
  }

  var jobs = List<Job>()
  for _ in 0..rng.between(1, 8) {
    job = draw_job(edit rng, request)
    jobs.push(job)
    if rng.chance(0.25) { jobs.push(Job { ..job, project: rng.below(4) }) }

    // A cancellation matters most beside work that's finished.
    if job.finished_on(request.today) is not none or rng.chance(0.05) {
      jobs.push(Job { ..draw_cancelled_job(edit rng, request), project: job.project })
    }

    // A poor summary matters most if it holds other work, and its project is healthy.
    if not job.path.is_empty()
        and job.spent(request.today) > job.earned(request.today)
        and rng.chance(0.4) {
      jobs.push(Job { ..draw_job(edit rng, request), project: job.project, path: job.path })
      jobs.push(large_and_thrifty(job.project))
    }
  }

  if rng.chance(0.4) {
    for edit job in jobs { add_statements(edit rng, edit job, request) }
  }

  Case { jobs: model.numbered(jobs), request }
}

fn draw_day(edit rng: Rng, request: Request) -> Day {
  age = pick(edit rng, [-1, 0, 0, 1, request.stale_after, request.stale_after + 1, 70])
  max(request.today - age, -5)
}

fn draw_job(edit rng: Rng, request: Request) -> Job {
  unit = pick(edit rng, [400, 400, 400, 4000, 7])
  months =
    pick(edit rng, [[1, 0, 0], [1, 0, 0], [1, 1, 0], [1, 0, 1], [0, 1, 1], [0, 0, 1], [0, 0, 0]])
  var job = Job {
    project: rng.below(4),
    path: List.filled_by(rng.below(4), _ => model.Slot(rng.below(3) / 2)),
    kind: pick(edit rng, Kind.all),
    budget: [months[0] * unit, months[1] * unit, months[2] * unit],
    orders: List.filled_by(pick(edit rng, [0, 1, 2, 4]), _ => draw_order(edit rng, request, unit)),
    gates: [
      (1, draw_day(edit rng, request)),
      (3, if rng.chance(0.3) { none } else { draw_day(edit rng, request) }),
    ],
    updates: Map(),
    costs: [],
  }

  for _ in 0..rng.below(4) {
    percent = pick(edit rng, [0, 50, 50, 85, 95, 99, 100, 100, 100, 120])
    job.updates[draw_day(edit rng, request)] = (percent, pick(edit rng, [0, 35, 70, 70, 80]))
  }

  // An approval on the report's date usually comes after the last update.
  if rng.chance(0.25) {
    job.orders.push(Order {
      ..draw_order(edit rng, request, unit),
      verdict: :approved(request.today),
    })
  }

  // Most jobs spend about what they've earned, so that a total can hide the few that don't.
  worth = if rng.chance(0.85) { max(job.earned(request.today), 0) } else { unit }
  cost = worth * pick(edit rng, [0, 50, 100, 100, 100, 125, 200]) / 100
  job.costs = [(request.today, cost / 2), (draw_day(edit rng, request), cost - cost / 2)]
  if rng.chance(0.2) {
    job.credits.push((draw_day(edit rng, request), cost / 2 + rng.below(2)))
  }

  if rng.chance(0.9) { job.made_valid() } else { job }
}

pub fn add_statements(edit rng: Rng, edit job: Job, request: Request) {
  (budget, paid) = (max(job.total(request.today), 0), max(job.paid(request.today), 0))
  earned = max(job.earned(request.today), 0)
  for _ in 0..rng.below(3) {
    job.statements[draw_day(edit rng, request)] = Totals {
      committed: pick(edit rng, [0, budget, budget, budget + 1, budget + 100, budget * 2]),
      incurred: pick(edit rng, [0, earned, earned, earned * 2, paid]),
      advance: if rng.chance(0.03) { paid + 1 } else { pick(edit rng, [0, 0, paid / 2, paid]) },
      estimate: if rng.chance(0.6) { none } else { draw_estimate(edit rng, budget, paid) },
    }
  }
}

fn draw_estimate(edit rng: Rng, budget: Int, paid: Int) -> Halalas {
  pick(edit rng, [
    0,
    0,
    0,
    max(paid - 1, 0),
    paid,
    paid + 1,
    budget,
    budget * 110 / 100,
    budget * 3,
  ])
}

fn draw_cancelled_job(edit rng: Rng, request: Request) -> Job {
  var job = draw_job(edit rng, request)
  if rng.chance(0.2) {
    job.orders.push(Order {
      month: 1,
      amount: job.budget[1] + 1,
      is_cut: true,
      verdict: :approved(-5),
    })
  }

  job.cancel(if rng.chance(0.5) { request.today } else { draw_day(edit rng, request) })
  job
}

fn large_and_thrifty(project: model.Slot) -> Job {
  Job {
    project,
    path: [],
    kind: :milestones,
    budget: [40_000, 0, 0],
    orders: [],
    gates: [(1, -5)],
    updates: Map(),
    costs: [(-5, 30_000)],
  }
}

fn draw_order(edit rng: Rng, request: Request, unit: Halalas) -> Order {
  approved = Verdict.approved(draw_day(edit rng, request))
  Order {
    month: pick(edit rng, [0, 0, 0, 1, 2]),
    amount: unit / rng.between(1, 2),
    is_cut: rng.chance(0.5),
    verdict: pick(edit rng, [approved, approved, approved, :pending, :rejected]),
  }
}
