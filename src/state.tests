// These tests break each rule in `State.rules` on purpose. The mutations never do, so nothing else
// would notice if a rule were weakened or removed.
import ../share/samples { green_button }

fn anns(status: Status, proposal: Proposal = green_button()) -> Experiment {
  Experiment { owner_id: "ann", proposal, status }
}

// Returns the rule that `user_id` would break by changing experiment 1 from `was` to `now`.
fn broken_rule(user_id: Str, was: Experiment?, now: Experiment?, role: Role = :member) -> Text? {
  var before = State {}
  if was is some(previous) { before.experiments.put(1, previous) }
  var after = copy before
  if now is some(saved) { after.experiments.put(1, saved) } else { after.experiments.remove(1) }
  first_broken(before, after, user_id, role)
}

fn first_broken(before: State, after: State, user_id: Str, role: Role) -> Text? {
  var tx = saved_state.fake_tx(user_id, Moment.epoch(), role.rank())
  saved_state.run_rules(before, after, edit tx)
  tx.broken_rule.map(error => "{error.text()}")
}

test "only staff can set someone else's name" {
  var named = State {}
  named.names.put("ann", "Ann")
  expect first_broken(State {}, named, "ann", :member) is none
  expect first_broken(State {}, named, "bo", :member) is not none
  expect first_broken(State {}, named, "bo", :analyst) is none
}

test "only its owner can propose, edit or withdraw an experiment, and nobody can delete one" {
  rule: Text = "only its owner can propose, edit or withdraw an experiment"
  (waiting, role) = (anns(:waiting), each(Role.member, Role.admin))
  renamed = anns(:waiting, Proposal { ..green_button(), title: "Mine now" })
  changes: List<(Experiment?, Experiment)> = [
    (none, waiting),
    (waiting, renamed),
    (waiting, anns(:withdrawn)),
  ]
  for (was, now) in changes {
    expect broken_rule("ann", was, now, role: role) is none
    expect broken_rule("bo", was, now, role: role) == rule
  }

  given_away = Experiment { ..waiting, owner_id: "bo" }
  expect broken_rule(each("ann", "bo"), waiting, given_away, role: role) == rule
  expect broken_rule("ann", waiting, none, role: role) == rule
}
