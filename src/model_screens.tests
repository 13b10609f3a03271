// What each query should show one person, worked out from the model in model.tests.
import time { Date, YearMonth }
import server/scenarios { TestClient }
import ../share/audience { Customer }
import ../share/buckets { Split }
import ../share/trial { Trial }
import ./access { Action }
import ./board { Board, Listing, Scope, Totals }
import ./calendar
import ./clashes { Conflict, Outlook }
import ./experiments
import ./history
import ./lookup
import ./model { Model, Person, Row, oldest_age, visits }
import ./reviews { Case }
import ./summary { SettingGroup, Summary }

pub data Viewer { person: Person, client: TestClient }

fn Viewer.summary(self, model: Model, row: Row) -> Summary {
  Summary {
    number: row.number,
    revision: row.revision(),
    proposal: row.proposal,
    owner: row.owner.name,
    is_mine: row.owner == @person,
    stage: model.stage(row),
    allowed: Action.all.filter(action => model.may(@person, action, row)),
  }
}

fn earliest_first(rows: [Row]) -> List<Row> {
  rows.sorted_by(row => (row.proposal.trial.period.first_day, row.number))
}

fn approved_count(rows: [Row]) -> Int { rows.count(row => row.status is :approved) }

// ## The board

fn Viewer.listing(self, model: Model, row: Row) -> Listing {
  rivals = if row.status is :withdrawn { [] } else { model.rivals(row.number, row.proposal.trial) }
  Listing {
    experiment: @summary(model, row),
    clashes: rivals.size,
    blockers: approved_count(rivals),
  }
}

pub fn Viewer.check_board(self, model: Model, scope: Scope) {
  all = model.rows.map(row => @listing(model, row))
  shown = @client.send(Server.board.overview(scope))
  expect shown.today == model.today()
  expect shown.listings == all.filter(it => is_listed(it.experiment, scope, model.today()))
  expect shown.needing_me == all.filter(it => {
    it.experiment.is_mine and (it.blockers > 0 or it.experiment.stage is :overdue | :sent_back)
  })

  open = model.rows.filter(row => row.status is not :withdrawn)
  expect shown.totals == Totals {
    running: model.rows.count(row => model.stage(row) is :running),
    scheduled: model.rows.count(row => model.stage(row) is :scheduled),
    in_review: model.rows.count(row => model.stage(row) is :waiting),
    clashes: open.sum(
      row => model.rivals(row.number, row.proposal.trial).count(it => it.number > row.number)
    ),
  }
}

fn is_listed(experiment: Summary, scope: Scope, today: Date) -> Bool {
  if scope is :mine { return experiment.is_mine }
  is_current =
    experiment.stage is not :withdrawn and experiment.proposal.trial.period.last_day >= today
  is_current == (scope is :current)
}

// ## One experiment, and its clashes

pub fn Viewer.check_experiment(self, model: Model, row: Row) {
  expect @client.send(Server.experiments.one(row.number)) == @summary(model, row)
  told = @client.send(Server.history.of(row.number)).map(it => (it.author, it.event))
  expect told == row.history.map(((person, event)) => (Text(person.name), event))

  outlook = @client.send(Server.clashes.of(row.number))
  expect (outlook is none) == (model.stage(row) is :finished | :withdrawn)
  if outlook is some(shown) { @check_outlook(model, row, row.proposal.trial, shown) }
}

// What the form says of a trial before it's saved.
pub fn Viewer.check_preview(self, model: Model, saved: Row?, trial: Trial) {
  @check_outlook(model, saved, trial, @client.send(Server.clashes.preview(saved?.number, trial)))
}

fn Viewer.check_outlook(self, model: Model, saved: Row?, trial: Trial, shown: Outlook) {
  expect shown.trial == trial
  expect shown.effect == (saved.map(row => row.effect_of(trial)) else :unapproved)
  expect (shown.problem is none) == model.has_fair_dates(saved, trial)
  expect shown.is_new_setting == is_new_setting(model, saved?.number, trial)
  @check_conflicts(model, trial, shown.conflicts, blockers_first(model, saved?.number, trial))

  // A way out can be saved, and does what it says.
  for way in shown.ways_out {
    left = model.rivals(saved?.number, way.remedy.trial)
    expect (way.blockers, way.clashes) == (approved_count(left), left.size)
    expect way.effect == (saved.map(row => row.effect_of(way.remedy.trial)) else :unapproved)
    expect model.has_fair_dates(saved, way.remedy.trial)
    if way.remedy.change is :first_day | :moved {
      expect saved.map(row => model.stage(row)) != :running
    }
  }
}

fn is_new_setting(model: Model, number: Int?, trial: Trial) -> Bool {
  others = model.rows.filter(row => row.number != number and row.status is not :withdrawn)
  not others.any(row => row.proposal.trial.setting == trial.setting)
}

fn blockers_first(model: Model, number: Int?, trial: Trial) -> List<Row> {
  earliest_first(model.rivals(number, trial)).sorted_by(row => row.status is not :approved)
}

fn Viewer.check_conflicts(self, model: Model, trial: Trial, shown: [Conflict], rivals: [Row]) {
  expect shown.map(it => it.rival) == rivals.map(row => @summary(model, row))
  for i, conflict in shown {
    (caught, overlap) = (model.caught(trial, visits(trial), rivals[i]), conflict.clash.overlap)
    said_to_be_caught = Set.of(overlap.buckets.flat_map(range => {
      buckets = Split { trial: range, control: none }
      visits(Trial { ..trial, audience: overlap.audience, period: overlap.period, buckets }).keys()
    }))

    expect said_to_be_caught.size == caught.size and caught.all(it => said_to_be_caught.has(it))

    example = conflict.clash.customer
    as_modeled = Customer { ..example, account_age: min(example.account_age, oldest_age) }
    expect caught.has((as_modeled, overlap.period.first_day))
    expect caught.all(it => example.bucket <= it.0.bucket)
  }
}

// ## The analysts' queue

pub fn Viewer.check_queue(self, model: Model) {
  if not model.analysts.has(@person) {
    expect @client.send(Server.reviews.queue()) fails e and e.kind is :forbidden
    return
  }

  due = earliest_first(model.rows.filter(row => model.may(@person, :approve, row)))
  ready = due.filter(row => not model.is_blocked(row))
  shown = @client.send(Server.reviews.queue())
  @check_cases(model, shown.ready, ready)
  @check_cases(model, shown.blocked, due.filter(row => model.is_blocked(row)))
  expect @client.send(Server.reviews.ready_count()) == ready.size
}

fn Viewer.check_cases(self, model: Model, shown: [Case], rows: [Row]) {
  expect shown.map(it => it.experiment) == rows.map(row => @summary(model, row))
  for i, row in rows {
    trial = row.proposal.trial
    rivals = blockers_first(model, row.number, trial)
    expect shown[i].clash_count == rivals.size
    expect shown[i].is_new_setting == is_new_setting(model, row.number, trial)
    expect shown[i].objection.map(it => (it.analyst, it.reason)) == row.objection()
    @check_conflicts(model, trial, shown[i].conflicts, rivals[..min(rivals.size, 3)])
  }
}

// ## The calendar and the lookup

pub fn Viewer.check_calendar(self, model: Model, month: YearMonth, with_proposals: Bool) {
  booked = model.rows.filter(row => {
    (row.status is :approved or (with_proposals and row.status is not :withdrawn))
      and row.reached.any((visit, _) => visit.1.year_month() == month)
  })

  expect @client.send(Server.calendar.sheet(month, with_proposals)).lanes == @groups(model, booked)
}

pub fn Viewer.check_lookup(self, model: Model, customer: Customer, day: Date) {
  reaching = model.rows.filter(row => {
    day >= model.today() and row.status is not :withdrawn and row.reached.has((customer, day))
  })

  expect @client.send(Server.lookup.for_customer(customer, day)).settings
    == @groups(model, reaching)
}

fn Viewer.groups(self, model: Model, rows: [Row]) -> List<SettingGroup> {
  settings = Set.of(rows.map(row => row.proposal.trial.setting)).into_list().sorted()
  settings.map(setting => {
    members = earliest_first(rows.filter(row => row.proposal.trial.setting == setting))
    SettingGroup { setting, experiments: members.map(row => @summary(model, row)) }
  })
}
