// These tests break each rule in `State.rules` on purpose. The mutations never do, so nothing else
// would notice if a rule were weakened or removed.
import ../share/event { Effect, Revision }
import ../share/samples { days, during, green_button, in_buckets, march, orange_button, split }

fn anns(status: Status, proposal: Proposal = green_button()) -> Experiment {
  Experiment { owner_id: "ann", proposal, status, revision: 5 }
}

// Only this module can write the tables, so this can't be in helpers/.
pub fn with_experiments(rows: Map<Int, Experiment>) -> State {
  var db = State {}
  for number, row in rows { db.experiments.put(number, row) }
  db
}

fn noon(day: Int) -> Moment { march(day).start_of_day() + 15h }

fn entry_by(author_id: Str, day: Int = 1, event: Event = :proposed) -> Entry {
  Entry { author_id, at: noon(day), event }
}

fn edited(was: Proposal, now: Proposal, effect: Effect) -> Event {
  :edited(Revision { was, now, effect })
}

fn true_event(was: Experiment?, now: Experiment?) -> Event {
  (some(previous), some(saved)) = (was, now) else return :proposed
  if saved.proposal != previous.proposal {
    return edited(previous.proposal, saved.proposal, Effect.of(previous.status, saved.status))
  }

  match saved.status {
    :waiting => :resubmitted
    :sent_back => :sent_back("Not yet.")
    :approved => :approved
    :withdrawn => :withdrawn
  }
}

// Returns the rule that `user_id` would break by changing experiment 1 from `was` to `now`. The
// change adds `events` to its history, or by default just the true one.
fn broken_rule(
  user_id: Str,
  was: Experiment?,
  now: Experiment?,
  role: Role = :member,
  day: Int = 1,
  revision: Int = 6,
  events: List<Event>? = none,
) -> Text? {
  var before = State {}
  if was is some(previous) { before.experiments.put(1, previous) }
  var after = copy before
  match now {
    some(saved) => after.experiments.put(1, Experiment { ..saved, revision })
    none => after.experiments.remove(1)
  }

  for i, event in events else [true_event(was, now)] {
    after.history.put((1, "{i}"), entry_by(user_id, day: day, event: event))
  }

  first_broken(before, after, user_id, role, day: day)
}

fn first_broken(before: State, after: State, user_id: Str, role: Role, day: Int = 1) -> Text? {
  var tx = saved_state.fake_tx(user_id, noon(day), role.rank())
  saved_state.run_rules(before, after, edit tx)
  tx.broken_rule.map(error => "{error.text()}")
}

test "only staff can set someone else's name" {
  var named = State {}
  named.names.put("ann", "Ann")
  expect first_broken(State {}, named, "ann", :member) is none
  expect first_broken(State {}, named, "bo", :member) is not none
  expect first_broken(State {}, named, "bo", :analyst) is none
}

test "the name on a history entry never changes" {
  var before = State {}
  was: Text? = each("Ann", none)
  if was is some(name) { before.names.put("ann", name) }
  author = each("ann", "bo")
  before.history.put((1, "a"), entry_by(author, event: each(Event.proposed, Event.approved)))

  var after = copy before
  if was is none or each(true, false) {
    after.names.put("ann", "Amy")
  } else {
    after.names.remove("ann")
  }

  broken = first_broken(before, after, each("ann", "cy"), :admin)
  if author == "ann" {
    expect broken == "the name on a history entry never changes"
  } else {
    expect broken is none
  }
}

test "only its owner can propose, edit or withdraw an experiment, and nobody can delete one" {
  rule: Text = "only its owner can propose, edit or withdraw an experiment"
  (waiting, role) = (anns(:waiting), each(Role.member, Role.admin))
  renamed = anns(:waiting, Proposal { ..green_button(), title: "Mine now" })
  changes: List<(Experiment?, Experiment)> = [
    (none, waiting),
    (waiting, renamed),
    (waiting, anns(:withdrawn)),
    (anns(:approved), waiting),
    (anns(:approved), anns(:approved, during(green_button(), days(8, 20)))),
  ]
  for (was, now) in changes {
    expect broken_rule("ann", was, now, role: role) is none
    expect broken_rule("bo", was, now, role: role) == rule
  }

  given_away = Experiment { ..waiting, owner_id: "bo" }
  expect broken_rule(each("ann", "bo"), waiting, given_away, role: role) == rule
  expect broken_rule("ann", waiting, none, role: role) == rule
}

test "an analyst can't slip an edit into a decision" {
  edited_too = anns(each(Status.approved, Status.sent_back), during(green_button(), days(8, 20)))
  expect broken_rule("bo", anns(:waiting), edited_too, role: :analyst)
    == "only its owner can propose, edit or withdraw an experiment"
}

test "only an analyst reviews, never their own, and approves only in advance" {
  rule: Text = "only an analyst reviews, never their own, and approves only in advance"
  (waiting, approved) = (anns(:waiting), anns(:approved))
  expect broken_rule("bo", waiting, approved, role: :analyst, day: 7) is none
  expect broken_rule("bo", waiting, approved, role: :analyst, day: 8) == rule
  expect broken_rule("bo", waiting, approved, role: :member) == rule
  expect broken_rule("bo", anns(:sent_back), approved, role: :analyst) == rule
  expect broken_rule("ann", waiting, approved, role: :admin) == rule
  expect broken_rule("ann", none, approved, role: :admin) == rule
  expect broken_rule("bo", approved, anns(:sent_back), role: :analyst) is none
  expect broken_rule("bo", approved, anns(:sent_back), role: :member) == rule
  expect broken_rule("ann", approved, anns(:sent_back), role: :admin) == rule
}

test "approved experiments never clash" {
  orange = Experiment { owner_id: "cy", proposal: orange_button() }
  var before = State {}
  before.experiments.put(1, anns(each(Status.waiting, Status.approved)))
  before.experiments.put(2, orange)
  var after = copy before
  after.experiments.put(2, Experiment { ..orange, status: :approved, revision: 1 })
  after.history.put((2, "a"), entry_by("bo", event: :approved))
  broken = first_broken(before, after, "bo", :analyst)
  if before.experiments.get(1)?.status == :approved {
    expect broken == "approved experiments never clash"
  } else {
    expect broken is none
  }
}

test "an approved control group gets no approved value, not even its own experiment's" {
  controlled = in_buckets(green_button(), split((0, 9), control: (10, 19)))
  first = each(19, 20)
  other = in_buckets(green_button(), split((first, 29)))
  (earlier, later) = each((controlled, other), (other, controlled))
  var before = State {}
  before.experiments.put(1, anns(:approved, earlier))
  before.experiments.put(2, anns(:waiting, later))
  var after = copy before
  after.experiments.put(2, Experiment { ..anns(:approved, later), revision: 6 })
  after.history.put((2, "a"), entry_by("bo", event: :approved))
  broken = first_broken(before, after, "bo", :analyst)
  if first == 19 {
    expect broken == "approved experiments never clash"
  } else {
    expect broken is none
  }
}

test "widening an experiment needs a new approval" {
  longer = during(green_button(), days(8, 22))
  expect broken_rule("ann", anns(:approved), anns(:waiting, proposal: longer)) is none
  expect broken_rule("ann", anns(:approved), anns(:approved, longer))
    == "widening an experiment needs a new approval"
}

test "narrowing an experiment keeps its approval" {
  shorter = during(green_button(), days(8, 20))
  expect broken_rule("ann", anns(:approved), anns(:approved, shorter)) is none
  expect broken_rule("ann", anns(:approved), anns(:waiting, shorter))
    == "narrowing an experiment keeps its approval"
}

test "a finished or withdrawn experiment never changes" {
  rule: Text = "a finished or withdrawn experiment never changes"
  expect broken_rule("ann", anns(:approved), anns(:withdrawn), day: 21) is none
  expect broken_rule("ann", anns(:approved), anns(:withdrawn), day: 22) == rule
  expect broken_rule("ann", anns(:withdrawn), anns(:waiting)) == rule
}

test "a proposal has to start after today, however it comes to be in the queue" {
  earlier = during(green_button(), days(2, 20))
  was: Experiment? = each(none, anns(:sent_back), anns(:waiting, earlier), anns(:approved, earlier))
  expect broken_rule("ann", was, anns(:waiting), day: 7) is none
  expect broken_rule("ann", was, anns(:waiting), day: each(8, 9))
    == "a proposal has to start after today"
}

test "a proposal that has missed its start can still be withdrawn" {
  expect broken_rule("ann", anns(:waiting), anns(:withdrawn), day: 22) is none
}

// The green button has been approved for March 8 to 21, and it's March 12.
fn broken_by_narrowing_to(first: Int, last: Int) -> Text? {
  narrowed = anns(:approved, during(green_button(), days(first, last)))
  broken_rule("ann", anns(:approved), narrowed, day: 12)
}

test "a running experiment's days aren't moved into the past" {
  rule: Text = "a running experiment's days aren't moved into the past"
  expect broken_by_narrowing_to(8, 12) is none
  expect broken_by_narrowing_to(8, 11) == rule
  expect broken_by_narrowing_to(13, 21) is none
  expect broken_by_narrowing_to(each(9, 12), 21) == rule
}

test "every change to an experiment raises its revision" {
  rule: Text = "every change to an experiment raises its revision"
  (user_id, now) = each(
    ("ann", anns(:waiting, during(green_button(), days(2, 31)))),
    ("ann", anns(:withdrawn)),
    ("bo", anns(:approved)),
    ("bo", anns(:sent_back)),
  )
  expect broken_rule(user_id, anns(:waiting), now, role: :analyst, revision: 6) is none
  expect broken_rule(user_id, anns(:waiting), now, role: :analyst, revision: each(5, 4)) == rule
}

test "every change to an experiment is in its history" {
  var after = State {}
  after.experiments.put(1, anns(:waiting))
  after.history.put((2, "a"), entry_by("ann"))
  expect first_broken(State {}, after, "ann", :member)
    == "every change to an experiment is in its history"
}

// One change of each kind, by someone who may make it, and what the history has to say of it.
fn changes_and_events() -> List<(Text, Experiment?, Experiment, Event)> {
  green = green_button()
  (shorter, longer) = (during(green, days(8, 20)), during(green, days(8, 22)))
  [
    ("ann", none, anns(:waiting), :proposed),
    ("bo", anns(:waiting), anns(:approved), :approved),
    ("bo", anns(:waiting), anns(:sent_back), :sent_back("Not yet.")),
    ("ann", anns(:sent_back), anns(:waiting), :resubmitted),
    ("ann", anns(:approved), anns(:withdrawn), :withdrawn),
    ("ann", anns(:waiting), anns(:waiting, shorter), edited(green, shorter, :unapproved)),
    ("ann", anns(:sent_back), anns(:waiting, longer), edited(green, longer, :unapproved)),
    ("ann", anns(:waiting, shorter), anns(:waiting, longer), edited(shorter, longer, :unapproved)),
    ("ann", anns(:approved), anns(:approved, shorter), edited(green, shorter, :keeps_approval)),
    ("ann", anns(:approved), anns(:waiting, longer), edited(green, longer, :loses_approval)),
  ]
}

test "a change needs its own entry, and one for any other change won't do in its place or beside it" {
  for (user_id, was, now, own) in changes_and_events() {
    expect broken_rule(user_id, was, now, role: :analyst, events: [own]) is none
    expect broken_rule(user_id, was, now, role: :analyst, events: [own, :commented("Hi")]) is none
    expect broken_rule(user_id, was, now, role: :analyst, events: [:commented("Hi")])
      == "every change to an experiment is in its history"

    for (_, _, _, other) in changes_and_events().filter(it => it.3 != own) {
      expect broken_rule(user_id, was, now, role: :analyst, events: [other])
        == "every change to an experiment is in its history"
      expect broken_rule(user_id, was, now, role: :analyst, events: [own, other])
        == "the history says only what happened"
    }
  }
}

test "an edit can't hide behind a withdrawal or a new request for review" {
  (status, event) = each((Status.withdrawn, Event.withdrawn), (Status.waiting, Event.resubmitted))
  longer = anns(status, during(green_button(), days(8, 22)))
  expect broken_rule("ann", anns(:sent_back), longer, events: [event])
    == "every change to an experiment is in its history"
}

test "a withdrawal can't hide behind an edit or a proposal" {
  rule: Text = "every change to an experiment is in its history"
  longer = during(green_button(), days(8, 22))
  as_an_edit = edited(green_button(), longer, each(Effect.all))
  was = anns(each(Status.waiting, Status.approved))
  expect broken_rule("ann", was, anns(:withdrawn, longer), events: [as_an_edit]) == rule
  expect broken_rule("ann", none, anns(:withdrawn), events: [:proposed]) == rule
}

test "an edit that changed nothing isn't one" {
  var same = green_button()
  same.trial.audience.plans = each([:free, :plus], [:plus, :free], [:free, :plus, :free])
  same.trial.audience.regions = each([:nordeste, :sudeste], [:sudeste, :nordeste])
  no_edit = edited(green_button(), same, :unapproved)
  expect broken_rule("ann", anns(:sent_back), anns(:waiting, same), events: [no_edit])
    == "every change to an experiment is in its history"
}

test "nothing but a comment is added to the history of an experiment that hasn't changed" {
  rule: Text = "the history says only what happened"
  for (user_id, _, saved, event) in changes_and_events() {
    expect broken_rule(user_id, saved, saved, revision: 5, events: [event]) == rule
    expect broken_rule(user_id, saved, saved, revision: 5, events: [:commented("Hi")]) is none
  }

  expect broken_rule("ann", none, none, events: [:commented("Hi")]) == rule
}

test "the history is only added to, in the author's own name" {
  var before = State {}
  before.history.put((1, "a"), entry_by("ann"))
  var after = copy before
  match each("rewrite", "erase", "forge", "backdate") {
    "rewrite" => after.history.put((1, "a"), Entry { ..entry_by("ann"), event: :approved })
    "erase" => after.history.remove((1, "a"))
    "forge" => after.history.put((1, "b"), entry_by("bo"))
    else => after.history.put((1, "b"), Entry { ..entry_by("ann"), at: Moment.epoch() })
  }

  expect first_broken(before, after, "ann", :admin)
    == "the history is only added to, in the author's own name"
}

test "nobody writes more than a day's allowance" {
  (author, day, earlier, counts) = each(
    ("ann", 2, Event.commented("Hi"), true),
    ("ann", 2, Event.proposed, true),
    ("ann", 2, edited(green_button(), orange_button(), :unapproved), true),
    ("ann", 2, Event.approved, false),
    ("ann", 1, Event.commented("Hi"), false),
    ("bo", 2, Event.commented("Hi"), false),
  )

  var before = State {}
  before.experiments.put(1, anns(:waiting))
  already = each(999, 1_000)
  for i in 0..already {
    before.history.put((1, "{i}"), entry_by(author, day: day, event: earlier))
  }

  var after = copy before
  after.history.put((1, "new"), entry_by("ann", day: 2, event: :commented("Hi")))
  broken = first_broken(before, after, "ann", :member, day: 2)
  if counts and already == 1_000 {
    expect broken == "nobody writes more than a day's allowance"
  } else {
    expect broken is none
  }
}
