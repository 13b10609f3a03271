// A slow, plain version of the app, written from NOTES.md, for long_run.tests to compare it with.
// It shares only the app's types. Where the app reasons about ranges, this lists every customer and
// day that a trial reaches. So don't call the app's functions from here.
import time { Date }
import ../share/audience { Customer }
import ../share/buckets { Group }
import ../share/event { Effect, Event, Revision }
import ../share/proposal { Proposal, Stage, Status }
import ../share/samples { march }
import ../share/trial { Trial }
import ./access { Action }

pub type Person = ann | bo | eva | gil

// A decision has the revision that it was made on, and whether that was shown as running. An edit
// has the stage and the proposal that it began from.
pub type Request =
  | propose(Proposal)
  | revise(number: Int, stage: Stage, was: Proposal, now: Proposal)
  | decide(action: Action, number: Int, revision: Int, is_running: Bool)
  | comment(number: Int, text: Text)

pub type Refusal = not_found | forbidden | changed_since | bad_dates | blocked

pub type Visit = (Customer, Date)

// An account of this age stands for all the older ones, so trials have to keep their limits below
// it.
pub const oldest_age = 6

pub fn visits(trial: Trial) -> Map<Visit, Group> {
  var groups = Map<Int, Group>()
  for bucket in trial.buckets.trial.first..=trial.buckets.trial.last { groups[bucket] = :trial }
  if trial.buckets.control is some(control) {
    for bucket in control.first..=control.last { groups[bucket] = :control }
  }

  var reached = Map<Visit, Group>()
  for plan in trial.audience.plans {
    for region in trial.audience.regions {
      for account_age in trial.audience.ages.youngest..=(trial.audience.ages.oldest
          else oldest_age) {
        for day in trial.period.first_day.through(trial.period.last_day) {
          for bucket, group in groups {
            reached[(Customer { plan, region, account_age, bucket }, day)] = group
          }
        }
      }
    }
  }

  reached
}

// `drafts` has the proposal as it was at each revision.
pub data Row {
  number: Int,
  owner: Person,
  status: Status,
  proposal: Proposal,
  reached: Map<Visit, Group>,
  drafts: List<Proposal> = [],
  history: List<(Person, Event)> = [],
}

pub fn Row.revision(self) -> Int { @drafts.size }

fn Row.is_narrowed_by(self, trial: Trial) -> Bool {
  if trial.setting != @proposal.trial.setting or trial.value != @proposal.trial.value {
    return false
  }

  visits(trial).all((visit, group) => @reached.get(visit) == group)
}

fn Row.is_changed_by(self, proposal: Proposal) -> Bool {
  (proposal.title, proposal.hypothesis) != (@proposal.title, @proposal.hypothesis)
    or not @is_narrowed_by(proposal.trial)
    or visits(proposal.trial).size != @reached.size
}

// Who last sent it back and why, unless it has been approved since.
pub fn Row.objection(self) -> (Text, Text)? {
  var found: (Text, Text)? = none
  for (person, event) in @history {
    if event is :sent_back(reason) { found = (person.name, reason) }
    if event is :approved { found = none }
  }

  found
}

pub fn Row.effect_of(self, trial: Trial) -> Effect {
  if @status is not :approved { return :unapproved }
  if @is_narrowed_by(trial) { :keeps_approval } else { :loses_approval }
}

// A scene begins at 06:00 on March 1 in Brasília, and `hours` counts from that day's midnight.
pub data Model { hours: Int = 6, analysts: List<Person> = [:eva, :gil], rows: List<Row> = [] }

pub fn Model.day(self, from_today: Int) -> Date {
  march(1).plus_days(@hours / 24 + from_today) else panic("no run lasts that long")
}

pub fn Model.today(self) -> Date { @day(0) }

pub fn Model.stage(self, row: Row) -> Stage {
  period = row.proposal.trial.period
  stage_of(row.status, period.first_day <= @today(), period.last_day < @today())
}

table stage_of(status: Status, has_begun: Bool, has_ended: Bool) -> Stage {
  :withdrawn | _     | _     => :withdrawn
  :sent_back | _     | _     => :sent_back
  :waiting   | false | _     => :waiting
  :waiting   | true  | _     => :overdue
  :approved  | false | _     => :scheduled
  :approved  | true  | false => :running
  :approved  | true  | true  => :finished
}

pub fn Model.may(self, person: Person, action: Action, row: Row) -> Bool {
  if @stage(row) is :finished | :withdrawn { return false }
  is_owner = row.owner == person
  is_reviewer = @analysts.has(person) and not is_owner
  is_ahead = @today() < row.proposal.trial.period.first_day
  match action {
    :revise | :withdraw => is_owner
    :resubmit => is_owner and row.status is :sent_back and is_ahead
    :approve => is_reviewer and row.status is :waiting and is_ahead
    :send_back => is_reviewer and row.status is not :sent_back
  }
}

// Who would get two values, or a value while they're in a control group, and when, from today on.
// `reached` is the trial's visits.
pub fn Model.caught(self, trial: Trial, reached: Map<Visit, Group>, rival: Row) -> List<Visit> {
  theirs = rival.proposal.trial
  if trial.setting != theirs.setting { return [] }
  today = @today()
  var found = List<Visit>()
  for visit, group in reached {
    other = rival.reached.get(visit) else continue
    if visit.1 >= today and is_clash(group, other, trial.value == theirs.value) {
      found.push(visit)
    }
  }

  found
}

table is_clash(mine: Group, theirs: Group, is_same_value: Bool) -> Bool {
  :control | :control | _    => false
  :trial   | :trial   | true => false
  _        | _        | _    => true
}

// `number` is the trial's own experiment, if it has one.
pub fn Model.rivals(self, number: Int?, trial: Trial) -> List<Row> {
  reached = visits(trial)
  @rows.filter(row => {
    row.number != number
      and row.status is not :withdrawn
      and not @caught(trial, reached, row).is_empty()
  })
}

pub fn Model.is_blocked(self, row: Row) -> Bool {
  @rivals(row.number, row.proposal.trial).any(rival => rival.status is :approved)
}

// `saved` is none for a new proposal.
pub fn Model.has_fair_dates(self, saved: Row?, trial: Trial) -> Bool {
  if @today() < trial.period.first_day { return true }
  row = saved else return false
  row.effect_of(trial) is :keeps_approval
    and trial.period.first_day == row.proposal.trial.period.first_day
    and trial.period.last_day >= @today()
}

// Gives every reason that there is, since NOTES.md doesn't say which of them comes first.
pub fn Model.refusals(self, person: Person, request: Request) -> List<Refusal> {
  var reasons = List<Refusal>()
  match request {
    :propose(proposal) => if not @has_fair_dates(none, proposal.trial) { reasons.push(:bad_dates) }
    :revise(number, stage, was, now) => {
      row = @rows.get(number - 1) else return [:not_found]
      if not @may(person, :revise, row) { reasons.push(:forbidden) }
      if stage != @stage(row) or was != row.proposal { reasons.push(:changed_since) }
      if row.is_changed_by(now) and not @has_fair_dates(row, now.trial) { reasons.push(:bad_dates) }
    }
    :decide(action, number, revision, is_running) => {
      row = @rows.get(number - 1) else return [:not_found]
      if not @may(person, action, row) { reasons.push(:forbidden) }
      if revision != row.revision() or is_running != (@stage(row) is :running) {
        reasons.push(:changed_since)
      }

      if action is :approve and @is_blocked(row) { reasons.push(:blocked) }
    }
    :comment(number, _) => if @rows.get(number - 1) is none { reasons.push(:not_found) }
  }

  reasons
}

pub const reason_for_sending_back = "Not yet."

// Carries out a request that there's no reason to refuse.
pub fn Model.accept(edit self, person: Person, request: Request) {
  match request {
    :propose(proposal) => {
      number = @rows.size + 1
      @rows.push(Row {
        number,
        owner: person,
        status: :waiting,
        proposal,
        reached: visits(proposal.trial),
      })

      @rows[number - 1].record(person, :waiting, :proposed)
    }
    :revise(number, _, was, now) => if @rows[number - 1].is_changed_by(now) {
      edit row = @rows[number - 1]
      effect = row.effect_of(now.trial)
      (row.proposal, row.reached) = (now, visits(now.trial))
      status: Status = if effect is :keeps_approval { :approved } else { :waiting }
      row.record(person, status, :edited(Revision { was, now, effect }))
    }
    :decide(action, number, _, _) => {
      edit row = @rows[number - 1]
      match action {
        :approve => row.record(person, :approved, :approved)
        :send_back => row.record(person, :sent_back, :sent_back(reason_for_sending_back))
        :resubmit => row.record(person, :waiting, :resubmitted)
        :withdraw => row.record(person, :withdrawn, :withdrawn)
        :revise => panic("an edit isn't a decision")
      }
    }
    :comment(number, text) => @rows[number - 1].history.push((person, :commented(text)))
  }
}

// "Approve all" goes down its list, which has each number and revision. It approves those that
// there's no reason to refuse by then, and gives their numbers.
pub fn Model.approve_all(edit self, person: Person, listed: [(Int, Int)]) -> List<Int> {
  var approved = List<Int>()
  for (number, revision) in listed {
    request = Request.decide(:approve, number, revision, false)
    if not @refusals(person, request).is_empty() { continue }
    @accept(person, request)
    approved.push(number)
  }

  approved
}

fn Row.record(edit self, person: Person, status: Status, take event: Event) {
  @status = status
  @drafts.push(@proposal)
  @history.push((person, event))
}
