// Draws the steps of a long run. Most are ones that the app should accept, or a run would never
// reach an experiment that's running, and the rest are just off in who, when or what they had seen.
import random { Rng }
import ../share/audience { AgeRange, Audience, Customer, Plan, Region }
import ../share/buckets { Split }
import ../share/period { Period }
import ../share/proposal { Proposal, Stage }
import ../share/samples { split }
import ../share/trial { Trial }
import ./access { Action }
import ./helpers/chance { one_of }
import ./model { Model, Person, Request, oldest_age }

// `switch_role` makes Gil a member if he's an analyst, and an analyst if he's not.
pub type Step =
  | ask(Person, Request)
  | approve_all(Person, listed: List<(Int, Int)>)
  | pass(hours: Int)
  | switch_role
  | crash

pub const steps_per_run = 150

pub fn step(edit rng: Rng, model: Model) -> Step {
  match rng.below(100) {
    0..=15 => :ask(one_of(edit rng, Person.all), :propose(proposal(edit rng, model)))
    16..=41 => attempt(edit rng, model, :revise)
    42..=62 => attempt(edit rng, model, :approve)
    63..=66 => approve_all(edit rng, model)
    67..=71 => attempt(edit rng, model, :send_back)
    72..=76 => attempt(edit rng, model, :resubmit)
    77..=79 => attempt(edit rng, model, :withdraw)
    80..=82 => :ask(one_of(edit rng, Person.all), :comment(rng.below(model.rows.size + 2), "Hm."))
    83..=96 => :pass(1 + rng.below(30))
    97..=98 => :switch_role
    else => :crash
  }
}

// Takes a step in the model alone.
pub fn follow(edit model: Model, step: Step) {
  match step {
    :ask(person, request) => if model.refusals(person, request).is_empty() {
      model.accept(person, request)
    }
    :approve_all(person, listed) => _ = model.approve_all(person, listed)
    :pass(hours) => model.hours += hours
    :switch_role => model.analysts = if model.analysts.has(:gil) { [:eva] } else { [:eva, :gil] }
    :crash => {}
  }
}

fn attempt(edit rng: Rng, model: Model, action: Action) -> Step {
  pairs = model.rows.flat_map(row => Person.all.map(person => (person, row.number)))
  allowed = pairs.filter(((person, number)) => model.may(person, action, model.rows[number - 1]))
  (person, number) = rng.choice(if rng.chance(0.75) { allowed } else { pairs })
    else return :ask(one_of(edit rng, Person.all), :propose(proposal(edit rng, model)))

  row = model.rows[number - 1]

  // There are few chances to ask again, so more of those are made from an old screen.
  is_stale = rng.chance(if action is :resubmit { 0.5 } else { 0.15 })
  revision = if is_stale { 1 + rng.below(row.revision()) } else { row.revision() }
  stage = if rng.chance(0.05) { one_of(edit rng, Stage.all) } else { model.stage(row) }
  if action is not :revise {
    return :ask(person, :decide(action, number, revision, stage is :running))
  }

  was = row.drafts[revision - 1]
  :ask(person, :revise(number, stage, was, edited(edit rng, model, was)))
}

// Lists those in review and a few others, in any order, and now and then at an old revision.
fn approve_all(edit rng: Rng, model: Model) -> Step {
  var listed = List<(Int, Int)>()
  for row in model.rows {
    if model.stage(row) is not :waiting and not rng.chance(0.2) { continue }
    revision = if rng.chance(0.2) { 1 + rng.below(row.revision()) } else { row.revision() }
    listed.push((row.number, revision))
  }

  rng.shuffle(edit listed)
  people: [Person] = if rng.chance(0.75) { model.analysts } else { Person.all }
  :approve_all(one_of(edit rng, people), listed)
}

// With so few of everything, trials often overlap, or only just miss each other.
const plans: [Plan] = [:free, :plus, :business]
const regions: [Region] = [:norte, :sul]
const bucket_count = 4

pub fn customer(edit rng: Rng) -> Customer {
  Customer {
    plan: one_of(edit rng, plans),
    region: one_of(edit rng, regions),
    account_age: rng.below(oldest_age + 1),
    bucket: rng.below(bucket_count),
  }
}

// A control that would overlap the trial is left out.
fn buckets(edit rng: Rng) -> Split {
  (trial, control) = (bucket_ends(edit rng), bucket_ends(edit rng))
  is_clear = control.1 < trial.0 or trial.1 < control.0
  if is_clear { split(trial, control: control) } else { split(trial) }
}

fn bucket_ends(edit rng: Rng) -> (Int, Int) {
  (one, other) = (rng.below(bucket_count), rng.below(bucket_count))
  (min(one, other), max(one, other))
}

fn proposal(edit rng: Rng, model: Model) -> Proposal {
  youngest = rng.below(3)
  oldest: Int? = if rng.chance(0.3) { none } else { youngest + rng.below(3) }
  start = rng.below(6) - 1
  Proposal {
    title: one_of(edit rng, ["One", "Two"]),
    hypothesis: one_of(edit rng, ["", "It will help."]),
    trial: Trial {
      setting: one_of(edit rng, ["button", "button", "button", "banner"]),
      value: one_of(edit rng, ["green", "Green", "orange"]),
      audience: Audience {
        plans: rng.sample(plans, 1 + rng.below(3)),
        regions: rng.sample(regions, 1 + rng.below(2)),
        ages: AgeRange { youngest, oldest },
      },
      period: Period { first_day: model.day(start), last_day: model.day(start + rng.below(6)) },
      buckets: buckets(edit rng),
    },
  }
}

// Changes one part, so that it's often a narrowing, and now and then changes nothing.
fn edited(edit rng: Rng, model: Model, take was: Proposal) -> Proposal {
  other = proposal(edit rng, model)
  days = was.trial.period.first_day.through(was.trial.period.last_day)
  match rng.below(17) {
    0 => was.title = other.title
    1 => was.hypothesis = other.hypothesis
    2 => was.trial.setting = other.trial.setting
    3 => was.trial.value = other.trial.value
    4 => was.trial.audience.plans = other.trial.audience.plans
    5 => was.trial.audience.regions = other.trial.audience.regions
    6 => was.trial.audience.ages = other.trial.audience.ages
    7 | 8 => was.trial.period = other.trial.period
    9 | 10 => was.trial.period.first_day = one_of(edit rng, days)
    11 | 12 => was.trial.buckets = other.trial.buckets
    13 => was.trial.buckets.control = none
    14 => was.trial.buckets.trial.last = was.trial.buckets.trial.first
    else => was.trial.period.last_day = one_of(edit rng, days)
  }

  was
}

// Names what comes of a request, unless there are several reasons to refuse it.
fn outcome_of(model: Model, person: Person, request: Request) -> Text? {
  reasons = model.refusals(person, request)
  if reasons.size > 1 { return none }
  ending = reasons.first()?.name else "accepted"
  match request {
    :propose(_) => "propose: {ending}"
    :comment(_, _) => "comment: {ending}"
    :decide(action, _, _, _) => "{action.name}: {ending}"
    :revise(number, _, _, now) => {
      row = model.rows[number - 1]
      "revise when {model.stage(row).name}: {reasons.first()?.name else row.effect_of(now.trial).name}"
    }
  }
}

// Names what comes of each that "Approve all" lists.
fn outcomes_of_all(model: Model, person: Person, listed: [(Int, Int)]) -> List<Text> {
  var after = copy model
  approved = after.approve_all(person, listed)
  listed.map(((number, revision)) => {
    if approved.has(number) { return "approve all: accepted" }
    reasons = model.refusals(person, :decide(:approve, number, revision, false))
    "approve all: {reasons.first()?.name else "blocked by another on the list"}"
  })
}

// A long run would pass just as well if its draws never got anywhere.
test "a few runs are enough to meet each way that a request can end" {
  var met = Set<Text>()
  for seed in 0..8 {
    var model = Model {}, rng = random.new(seed)
    for _ in 0..steps_per_run {
      next = step(edit rng, model)
      if next is :ask(person, request) and outcome_of(model, person, request) is some(outcome) {
        met.add(outcome)
      }

      if next is :approve_all(person, listed) and model.analysts.has(person) {
        for each_outcome in outcomes_of_all(model, person, listed) { met.add(each_outcome) }
      }

      follow(edit model, next)
    }
  }

  wanted: List<Text> = [
    "propose: accepted",
    "propose: bad_dates",
    "comment: accepted",
    "comment: not_found",
    "approve: accepted",
    "approve: blocked",
    "approve: changed_since",
    "approve: forbidden",
    "approve all: accepted",
    "approve all: blocked",
    "approve all: changed_since",
    "approve all: forbidden",
    "approve all: blocked by another on the list",
    "send_back: accepted",
    "send_back: changed_since",
    "send_back: forbidden",
    "resubmit: accepted",
    "resubmit: changed_since",
    "resubmit: forbidden",
    "withdraw: accepted",
    "withdraw: changed_since",
    "withdraw: forbidden",
    "revise when waiting: unapproved",
    "revise when waiting: changed_since",
    "revise when waiting: forbidden",
    "revise when sent_back: unapproved",
    "revise when overdue: unapproved",
    "revise when overdue: bad_dates",
    "revise when scheduled: keeps_approval",
    "revise when scheduled: loses_approval",
    "revise when running: keeps_approval",
    "revise when running: loses_approval",
    "revise when running: bad_dates",
    "revise when finished: forbidden",
    "revise when withdrawn: forbidden",
  ]
  expect wanted.filter(outcome => not met.has(outcome)) == []
}
