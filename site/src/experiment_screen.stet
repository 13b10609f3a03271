// One experiment: what it does, where it stands, and its history.
import ../../src/experiments
import ../../src/history
import ../../src/summary { Summary }
import ./decisions { Decisions }
import ./history_list { HistoryList }
import ./layout { Shell }
import ./parts { Facts, StageBadge }

view ExperimentScreen(number: Int) at "/experiments/{number}" in Shell {
  live experiment = await Server.experiments.one(number)
  live happenings = await Server.history.of(number)
  live proposal = @experiment.proposal

  <title>{@proposal.title}</title>
  <header>
    <hgroup>
      <h1>{@proposal.title}</h1>
      <p class="row"><StageBadge stage={@experiment.stage}/>"#{number} · {@experiment.owner}"</p>
    </hgroup>
    <Decisions experiment={@experiment}/>
  </header>
  <Standing experiment={@experiment} happenings={@happenings}/>
  <div class="with-side">
    <aside class="stack">
      <h2>"The trial"</h2>
      <Facts trial={@proposal.trial}/>
      if not @proposal.hypothesis.is_blank() {
        <h2>"Hypothesis"</h2>
        <p class="written">{@proposal.hypothesis}</p>
      }
    </aside>
    <div class="stack"><HistoryList number={number} happenings={@happenings}/></div>
  </div>
}

// Says what has to happen next, if it isn't plain from the badge.
view Standing(experiment: Summary, happenings: List<history.Happening>) {
  live who = if experiment.is_mine { "you choose" } else { "its owner chooses" }

  if experiment.stage is :overdue {
    <p class="alert warning">
      "Its first day came before it was approved. It can't be reviewed until {@who} new dates."
    </p>
  }
  if experiment.stage is :sent_back
      and happenings.last_where(it => it.event is :sent_back(_)) is some(latest)
      and latest.event is :sent_back(reason) {
    <p class="alert warning written">"{latest.author} sent this back: “{reason}”"</p>
  }
}
