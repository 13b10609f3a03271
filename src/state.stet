// What the server saves, and the rules that it follows. Rows are held in memory, and each change is
// synced to a log on disk before the reply is sent.
import calls
import time { Date }
import server/members
import server/saved_state { Tx }
import server/store
import ../share/event { Comment, Event }
import ../share/period
import ../share/proposal { Proposal, Stage, Status }
import ./changes
import ./rivals
import ./roles { Role }

// A form shows the message that follows each `where`.
pub type UserName = Text
  where not it.is_blank() and it.char_count() <= 100, "Enter a name of up to 100 characters."

// `revision` goes up with each change, so a decision can tell whether it's about the latest.
pub data Experiment {
  owner_id: Text,
  proposal: Proposal,
  status: Status = :waiting,
  revision: Int = 0,
}

pub fn Experiment.stage(self, today: Date) -> Stage { @status.stage(@proposal.trial.period, today) }

// `approved` has the setting of each that's approved. `setting` and `last_day` leave out those that
// were withdrawn. The day is a number, since a proof can follow a range of those, and not of dates.
pub data ExperimentIndexes {
  setting: store.Index<Text>,
  approved: store.Index<Text>,
  last_day: store.Index<Int>,
}

pub ExperimentIndexes is store.Indexes<Int, Experiment> {
  fn add_keys(edit self, _number: Int, experiment: Experiment) {
    if experiment.status is :approved { @approved.add(experiment.proposal.trial.setting) }
    if experiment.status is not :withdrawn {
      @setting.add(experiment.proposal.trial.setting)
      @last_day.add(experiment.proposal.trial.period.last_day.day_number())
    }
  }
}

pub data Entry { author_id: Text, at: Moment, event: Event }

// Nothing can be deleted, so this keeps one account's runaway script from filling the board before
// anyone can disable it.
pub const most_writings_a_day = 1_000

// Decisions and withdrawals don't count, so that someone can always clear up.
fn is_writing(event: Event) -> Bool { event is :proposed | :edited(_) | :commented(_) }

// A key of `writings` is the author's id and the day's number. `verdicts` has each approval and
// sending back, by the experiment's number.
pub data HistoryIndexes {
  writings: store.Index<(Text, Int)>,
  author: store.Index<Text>,
  verdicts: store.Index<Int>,
}

pub HistoryIndexes is store.Indexes<(Int, Text), Entry> {
  fn add_keys(edit self, key: (Int, Text), entry: Entry) {
    @author.add(entry.author_id)
    if entry.event is :approved | :sent_back(_) { @verdicts.add(key.0) }
    if is_writing(entry.event) {
      @writings.add((entry.author_id, period.today(entry.at).day_number()))
    }
  }
}

// No table is private, since everyone who is signed in may see every row. Only this file can
// write the experiments and their history, so the claim in main.stet covers every route.
pub type State {
  // By user id. Show these to others, and not email addresses.
  pub names: store.Table<Text, UserName> = store.Table(),
  // By number, from 1.
  pub readonly experiments: store.Table<Int, Experiment, store.InMemory, ExperimentIndexes> =
    store.Table(),
  // By the experiment's number, and then an id that sorts after earlier ones.
  pub readonly history: store.Table<(Int, Text), Entry, store.InMemory, HistoryIndexes> =
    store.Table(),
}

pub State is store.Tables

pub fn State.writings_by(self, user_id: Text, day: Date) -> Int {
  @history.count_by(it => it.writings, (user_id, day.day_number()))
}

fn State.is_in_a_history(self, user_id: Text) -> Bool {
  @history.count_by(it => it.author, user_id) > 0
}

// Names are only written for accounts that are new or still invited. A proof doesn't know that
// those have never signed in, so call this first.
pub fn State.check_is_newcomer(self, user_id: Text) {
  if @is_in_a_history(user_id) { panic("someone who has never signed in is in no history") }
}

// Every change to an experiment is saved here, together with what happened.
pub fn State.save(
  edit self,
  edit tx: Tx,
  number: Int,
  take changed: Experiment,
  take event: Event,
) {
  changed.revision += 1
  @experiments.put(number, changed)
  @add_entry(edit tx, number, event)
}

pub fn State.add_comment(edit self, edit tx: Tx, number: Int, text: Comment) {
  @add_entry(edit tx, number, :commented(text))
}

fn State.add_entry(edit self, edit tx: Tx, number: Int, take event: Event) {
  if is_writing(event) and @writings_by(tx.user_id, period.today(tx.now)) >= most_writings_a_day {
    fail calls.forbidden(
      "You've made {most_writings_a_day.with_commas()} proposals, edits and comments today, which is the most for a day."
    )
  }

  @history.insert((number, tx.new_id()), Entry { author_id: tx.user_id, at: tx.now, event })
}

pub const database = saved_state.Database<State>.new()

// Users sign in with an email address that they've shown is theirs. Their session is in a cookie.
pub const store_options: saved_state.Options = saved_state.Options {
  members: members.Options {
    token_transport: :cookie,
    names: :confirmed_emails,
    // So that an admin who leaves can be removed by another. Any admin can then demote or disable
    // the rest.
    top_role: Role.admin.rank(),
  },
}

pub State is saved_state.Stored {
  keeps_members = true
  keeps_jobs = true
  staff_role = Role.analyst.rank()  // The lowest rank for an export that takes `Staff`.

  // This runs after every change, whichever mutation or job made it. If a rule is broken, nothing
  // is saved. Each `keeps_rule` is such a check, and the line after it has every route prove that
  // it passes. The numbers are those in NOTES.md.
  fn rules(before: State, after: State, edit tx: Tx) {
    State { names, experiments, history } = after
    today = period.today(tx.now)
    is_analyst = tx.role >= Role.analyst.rank()

    // ## Names

    // Rule 9.
    only_staff_name_others = tx.keeps_rule(
      "only staff can set someone else's name",
      is_analyst or names.all_changes(before.names, (id, _, _) => id == tx.user_id),
    )
    proved require only_staff_name_others

    // Rule 9. An entry has only its author's id, and is shown with the name that's saved here.
    authors_keep_their_names = tx.keeps_rule(
      "the name on a history entry never changes",
      names.all_changes(before.names, (id, _, _) => not after.is_in_a_history(id)),
    )
    proved require authors_keep_their_names

    // ## Experiments

    // Rule 3, and rule 8's "none is ever deleted".
    only_owners_edit = tx.keeps_rule(
      "only its owner can propose, edit or withdraw an experiment",
      every_changed(before, after, (was, now) => changes.respects_owner(was, now, tx.user_id)),
    )
    proved require only_owners_edit

    // Rule 6.
    only_analysts_review = tx.keeps_rule(
      "only an analyst reviews, never their own, and approves only in advance",
      every_changed(before, after, (was, now) => {
        changes.is_reviewed_properly(was, now, tx.user_id, is_analyst, today)
      }),
    )
    proved require only_analysts_review

    // Rule 5.
    widening_needs_approval = tx.keeps_rule(
      "widening an experiment needs a new approval",
      every_changed(before, after, changes.is_not_widened_while_approved),
    )
    proved require widening_needs_approval

    // Rule 4.
    narrowing_keeps_approval = tx.keeps_rule(
      "narrowing an experiment keeps its approval",
      every_changed(before, after, changes.stays_approved_if_narrowed),
    )
    proved require narrowing_keeps_approval

    // Rule 8.
    only_open_ones_change = tx.keeps_rule(
      "a finished or withdrawn experiment never changes",
      experiments.all_old_rows(before.experiments, was => changes.is_still_open(was, today)),
    )
    proved require only_open_ones_change

    // Rule 10.
    proposals_start_after_today = tx.keeps_rule(
      "a proposal has to start after today",
      every_changed(before, after, (_, now) => changes.is_queued_in_time(now, today)),
    )
    proved require proposals_start_after_today

    // Rule 11.
    none_is_backdated = tx.keeps_rule(
      "a running experiment's days aren't moved into the past",
      every_changed(before, after, (was, now) => changes.is_not_backdated(was, now, today)),
    )
    proved require none_is_backdated

    // Rule 7, with the claim in main.stet that every approval checks the revision that was shown.
    revisions_rise = tx.keeps_rule(
      "every change to an experiment raises its revision",
      every_changed(before, after, changes.has_later_revision),
    )
    proved require revisions_rise

    // ## The history

    // Rule 9.
    changes_are_recorded = tx.keeps_rule(
      "every change to an experiment is in its history",
      experiments.all_changes(before.experiments, (number, was, now) => {
        has_new_entry(before, after, number, event => changes.is_told_by(event, was, now))
      }),
    )
    proved require changes_are_recorded

    // Rule 9.
    entries_are_only_added = tx.keeps_rule(
      "the history is only added to, in the author's own name",
      history.all_changes(before.history, (_, was, now) => {
        was is none and now is some(entry) and entry.author_id == tx.user_id and entry.at == tx.now
      }),
    )
    proved require entries_are_only_added

    // Rule 9.
    entries_are_true = tx.keeps_rule(
      "the history says only what happened",
      history.all_changes(before.history, ((number, _), _, added) => {
        entry = added else return true
        if entry.event is :commented(_) { return experiments.has(number) }
        changes.is_told_by(entry.event, before.experiments.get(number), experiments.get(number))
      }),
    )
    proved require entries_are_true

    // Rule 12.
    nobody_floods = tx.keeps_rule(
      "nobody writes more than a day's allowance",
      history.all_changes(before.history, (_, _, added) => {
        entry = added else return true
        not is_writing(entry.event) or after.writings_by(tx.user_id, today) <= most_writings_a_day
      }),
    )
    proved require nobody_floods
  }

  // Rule 1. This also runs at a new release's first start, with an empty `before`.
  fn invariants(before: State, after: State, edit checks: saved_state.Checks) {
    no_new_clash = after.experiments.all_changes(before.experiments, (number, _, now) => {
      saved = now else return true
      saved.status is not :approved or rivals.approved(after, number, saved.proposal.trial) is none
    })

    checks.guard_rule("approved experiments never clash", no_new_clash)

    // The prover can't follow the search in that closure, so a start checks all the rows this way
    // too.
    if before.experiments.size() == 0 {
      checks.guard_rule(
        "no release starts with approved experiments that clash",
        rivals.are_all_clear(after),
      )
    }

    proved require if rivals.is_harmless(before) and checks.have_passed() {
      rivals.is_harmless(after)
    }
  }
}

pub proof fn new_state_is_harmless() { claim rivals.is_harmless(State {}) }

// Whether `holds` is true of each experiment that was added, changed or removed.
fn every_changed(before: State, after: State, holds: fn(Experiment?, Experiment?) -> Bool) -> Bool {
  after.experiments.all_changes(before.experiments, (_, was, now) => holds(was, now))
}

// Whether a change added an entry that `fits` to this experiment's history. A table has
// `all_changes` but no `any_change`, so this asks whether they all fail to fit. Walking the history
// instead would read its old entries too, at every change.
fn has_new_entry(before: State, after: State, number: Int, fits: fn(Event) -> Bool) -> Bool {
  none_fits = after.history.all_changes(before.history, ((about, _), was, now) => {
    not (about == number and was is none and now is some(entry) and fits(entry.event))
  })

  not none_fits
}
