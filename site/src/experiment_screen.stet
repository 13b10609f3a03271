// One experiment: what it does, what it clashes with, and its history.
import ../../src/clashes { Conflict }
import ../../src/experiments
import ../../src/history
import ../../src/summary { Summary }
import ./clash_card { ClashCard }
import ./decisions { Decisions }
import ./history_list { HistoryList }
import ./layout { Shell }
import ./parts { Facts, StageBadge }

view ExperimentScreen(number: Int) at "/experiments/{number}" in Shell {
  live experiment = await Server.experiments.one(number)
  live happenings = await Server.history.of(number)
  live conflicts = await Server.clashes.of(number)
  live proposal = @experiment.proposal

  <title>{@proposal.title}</title>
  <header>
    <hgroup>
      <h1>{@proposal.title}</h1>
      <p class="row"><StageBadge stage={@experiment.stage}/>"#{number} · {@experiment.owner}"</p>
    </hgroup>
    <Decisions
      experiment={@experiment}
      is_blocked={@conflicts.any(it => it.rival.stage.is_approved())}
    />
  </header>
  <Standing experiment={@experiment} happenings={@happenings}/>
  <div class="with-side">
    <aside class="stack">
      <h2>"The trial"</h2>
      <Facts trial={@proposal.trial}/>
      if not @proposal.hypothesis.is_blank() {
        <h2>"Hypothesis"</h2>
        <p class="written">{@proposal.hypothesis}</p>
      }
    </aside>
    <div class="stack">
      if not @experiment.stage.is_over() {
        <Clashes experiment={@experiment} conflicts={@conflicts}/>
      }
      <HistoryList number={number} happenings={@happenings}/>
    </div>
  </div>
}

view Clashes(experiment: Summary, conflicts: List<Conflict>) {
  live proposal = experiment.proposal

  <h2>"Clashes"</h2>
  if conflicts.is_empty() {
    <p class="alert success">
      "No other experiment would give these customers a different value on these days."
    </p>
  } else if experiment.stage.is_approved() {
    <p class="muted">
      "This experiment keeps its place. The others can't be approved while they clash with it."
    </p>
  }
  for conflict in conflicts key conflict.rival.number {
    <ClashCard title={@proposal.title} trial={@proposal.trial} conflict={conflict}/>
  }
}

// Says what has to happen next, if it isn't plain from the badge.
view Standing(experiment: Summary, happenings: List<history.Happening>) {
  live who = if experiment.is_mine { "you choose" } else { "its owner chooses" }

  if experiment.stage is :overdue {
    <p class="alert warning">
      "Its first day came before it was approved. It can't be reviewed until {@who} new dates."
    </p>
  }
  if experiment.stage is :sent_back
      and happenings.last_where(it => it.event is :sent_back(_)) is some(latest)
      and latest.event is :sent_back(reason) {
    <p class="alert warning written">"{latest.author} sent this back: “{reason}”"</p>
  }
}
