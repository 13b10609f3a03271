// What the server saves, and the rules that it follows. Rows are held in memory, and each change is
// synced to a log on disk before the reply is sent.
import calls
import time { Date }
import server/members
import server/saved_state { Tx }
import server/store
import ../share/event { Comment, Event }
import ../share/period
import ../share/proposal { Proposal, Stage, Status }
import ./changes
import ./rivals
import ./roles { Role }

// A form shows the message that follows each `where`.
pub type UserName = Text
  where not it.is_blank() and it.char_count() <= 100, "Enter a name of up to 100 characters."

// `revision` goes up with each change, so a decision can tell whether it's about the latest.
pub data Experiment {
  owner_id: Text,
  proposal: Proposal,
  status: Status = :waiting,
  revision: Int = 0,
}

pub fn Experiment.stage(self, today: Date) -> Stage { @status.stage(@proposal.trial.period, today) }

// `approved` has the setting of each that's approved. `setting` and `last_day` leave out those that
// were withdrawn. The day is a number, since a proof can follow a range of those, and not of dates.
pub data ExperimentIndexes {
  setting: store.Index<Text>,
  approved: store.Index<Text>,
  last_day: store.Index<Int>,
}

pub ExperimentIndexes is store.Indexes<Int, Experiment> {
  fn add_keys(edit self, _number: Int, experiment: Experiment) {
    if experiment.status is :approved { @approved.add(experiment.proposal.trial.setting) }
    if experiment.status is not :withdrawn {
      @setting.add(experiment.proposal.trial.setting)
      @last_day.add(experiment.proposal.trial.period.last_day.day_number())
    }
  }
}

pub data Entry { author_id: Text, at: Moment, event: Event }

// Nothing can be deleted, so this keeps one account's runaway script from filling the board before
// anyone can disable it.
pub const most_writings_a_day = 1_000

// Decisions and withdrawals don't count, so that someone can always clear up.
fn is_writing(event: Event) -> Bool { event is :proposed | :edited(_) | :commented(_) }

// A key of `writings` is the author's id and the day's number. `verdicts` has each approval and
// sending back, by the experiment's number.
pub data HistoryIndexes {
  writings: store.Index<(Text, Int)>,
  author: store.Index<Text>,
  verdicts: store.Index<Int>,
}

pub HistoryIndexes is store.Indexes<(Int, Text), Entry> {
  fn add_keys(edit self, key: (Int, Text), entry: Entry) {
    @author.add(entry.author_id)
    if entry.event is :approved | :sent_back(_) { @verdicts.add(key.0) }
    if is_writing(entry.event) {
      @writings.add((entry.author_id, period.today(entry.at).day_number()))
    }
  }
}

// No table is private, since everyone who is signed in may see every row. Only this file can
// write the experiments and their history, so the claim in main.stet covers every route.
pub type State {
  // By user id. Show these to others, and not email addresses.
  pub names: store.Table<Text, UserName> = store.Table(),
  // By number, from 1.
  pub readonly experiments: store.Table<Int, Experiment, store.InMemory, ExperimentIndexes> =
    store.Table(),
  // By the experiment's number, and then an id that sorts after earlier ones.
  pub readonly history: store.Table<(Int, Text), Entry, store.InMemory, HistoryIndexes> =
    store.Table(),
}

pub State is store.Tables

pub fn State.writings_by(self, user_id: Text, day: Date) -> Int {
  @history.count_by(it => it.writings, (user_id, day.day_number()))
}

fn State.is_in_a_history(self, user_id: Text) -> Bool {
  @history.count_by(it => it.author, user_id) > 0
}

// Names are only written for accounts that are new or still invited. A proof doesn't know that
// those have never signed in, so call this first.
pub fn State.check_is_newcomer(self, user_id: Text) {
  if @is_in_a_history(user_id) { panic("someone who has never signed in is in no history") }
}

// Every change to an experiment is saved here, together with what happened.
pub fn State.save(
  edit self,
  edit tx: Tx,
  number: Int,
  take changed: Experiment,
  take event: Event,
) {
  changed.revision += 1
  @experiments.put(number, changed)
  @add_entry(edit tx, number, event)
}

pub fn State.add_comment(edit self, edit tx: Tx, number: Int, text: Comment) {
  @add_entry(edit tx, number, :commented(text))
}

fn State.add_entry(edit self, edit tx: Tx, number: Int, take event: Event) {
  if is_writing(event) and @writings_by(tx.user_id, period.today(tx.now)) >= most_writings_a_day {
    fail calls.forbidden(
      "You've made {most_writings_a_day.with_commas()} proposals, edits and comments today, which is the most for a day."
    )
  }

  @history.insert((number, tx.new_id()), Entry { author_id: tx.user_id, at: tx.now, event })
}

pub const database = saved_state.Database<State>.new()

// Users sign in with an email address that they've shown is theirs. Their session is in a cookie.
pub const store_options: saved_state.Options = saved_state.Options {
  members: members.Options {
    token_transport: :cookie,
    names: :confirmed_emails,
    // So that an admin who leaves can be removed by another. Any admin can then demote or disable
    // the rest.
    top_role: Role.admin.rank(),
  },
}

pub State is saved_state.Stored {
  keeps_members = true
  keeps_jobs = true
  staff_role = Role.analyst.rank()  // The lowest rank for an export that takes `Staff`.

  // This runs after every change, whichever mutation or job made it. If a rule is broken,
  // nothing is saved.
  fn rules(before: State, after: State, edit tx: Tx) {
    State { names, experiments, history } = after

    today = period.today(tx.now)
    is_analyst = tx.role >= Role.analyst.rank()

    only_own_name = names.all_changes(before.names, (member_id, _, _) => member_id == tx.user_id)
    kept_names =
      tx.keeps_rule("only staff can set someone else's name", only_own_name or is_analyst)
    proved require kept_names

    // An entry has only its author's id, and is shown with the name that's saved here.
    not_authors =
      names.all_changes(before.names, (member_id, _, _) => not after.is_in_a_history(member_id))
    kept_authors = tx.keeps_rule("the name on a history entry never changes", not_authors)
    proved require kept_authors

    by_owner = experiments.all_changes(before.experiments, (_, was, now) => {
      changes.respects_owner(was, now, tx.user_id)
    })

    kept_owners =
      tx.keeps_rule("only its owner can propose, edit or withdraw an experiment", by_owner)
    proved require kept_owners

    by_analyst = experiments.all_changes(before.experiments, (_, was, now) => {
      changes.is_reviewed_properly(was, now, tx.user_id, is_analyst, today)
    })

    kept_approvals = tx.keeps_rule(
      "only an analyst reviews, never their own, and approves only in advance",
      by_analyst,
    )
    proved require kept_approvals

    not_widened = experiments.all_changes(before.experiments, (_, was, now) => {
      changes.is_not_widened_while_approved(was, now)
    })

    kept_widening = tx.keeps_rule("widening an experiment needs a new approval", not_widened)
    proved require kept_widening

    still_approved = experiments.all_changes(before.experiments, (_, was, now) => {
      changes.stays_approved_if_narrowed(was, now)
    })

    kept_narrowing = tx.keeps_rule("narrowing an experiment keeps its approval", still_approved)
    proved require kept_narrowing

    only_open =
      experiments.all_old_rows(before.experiments, was => changes.is_still_open(was, today))
    kept_closed = tx.keeps_rule("a finished or withdrawn experiment never changes", only_open)
    proved require kept_closed

    in_time = experiments.all_changes(
      before.experiments,
      (_, _, now) => changes.is_queued_in_time(now, today),
    )
    kept_notice = tx.keeps_rule("a proposal has to start after today", in_time)
    proved require kept_notice

    not_backdated = experiments.all_changes(before.experiments, (_, was, now) => {
      changes.is_not_backdated(was, now, today)
    })

    kept_past =
      tx.keeps_rule("a running experiment's days aren't moved into the past", not_backdated)
    proved require kept_past

    is_numbered = experiments.all_changes(before.experiments, (_, was, now) => {
      changes.has_later_revision(was, now)
    })

    kept_revisions = tx.keeps_rule("every change to an experiment raises its revision", is_numbered)
    proved require kept_revisions

    is_recorded = experiments.all_changes(before.experiments, (number, was, now) => {
      has_new_entry(before, after, number, event => changes.is_told_by(event, was, now))
    })

    kept_record = tx.keeps_rule("every change to an experiment is in its history", is_recorded)
    proved require kept_record

    is_truthful = history.all_changes(before.history, (_, was, now) => {
      was is none and now is some(entry) and entry.author_id == tx.user_id and entry.at == tx.now
    })

    kept_history =
      tx.keeps_rule("the history is only added to, in the author's own name", is_truthful)
    proved require kept_history

    is_accurate = history.all_changes(before.history, ((number, _), _, added) => {
      entry = added else return true
      if entry.event is :commented(_) { return experiments.has(number) }
      changes.is_told_by(entry.event, before.experiments.get(number), experiments.get(number))
    })

    kept_accuracy = tx.keeps_rule("the history says only what happened", is_accurate)
    proved require kept_accuracy

    is_moderate = history.all_changes(before.history, (_, _, added) => {
      entry = added else return true
      not is_writing(entry.event) or after.writings_by(tx.user_id, today) <= most_writings_a_day
    })

    kept_allowance = tx.keeps_rule("nobody writes more than a day's allowance", is_moderate)
    proved require kept_allowance
  }

  // This also runs at a new release's first start, with an empty `before`.
  fn invariants(before: State, after: State, edit checks: saved_state.Checks) {
    no_new_clash = after.experiments.all_changes(before.experiments, (number, _, now) => {
      saved = now else return true
      saved.status is not :approved or rivals.approved(after, number, saved.proposal.trial) is none
    })

    checks.guard_rule("approved experiments never clash", no_new_clash)

    // The prover can't follow the search in that closure, so a start checks all the rows this way
    // too.
    if before.experiments.size() == 0 {
      checks.guard_rule(
        "no release starts with approved experiments that clash",
        rivals.are_all_clear(after),
      )
    }

    proved require if rivals.is_harmless(before) and checks.have_passed() {
      rivals.is_harmless(after)
    }
  }
}

pub proof fn new_state_is_harmless() { claim rivals.is_harmless(State {}) }

// Whether a change added an entry that `fits` to this experiment's history.
fn has_new_entry(before: State, after: State, number: Int, fits: fn(Event) -> Bool) -> Bool {
  not after.history.all_changes(before.history, ((about, _), was, now) => {
    not (about == number and was is none and now is some(entry) and fits(entry.event))
  })
}
