// One experiment: what it does, what it clashes with, and its history.
import calls { Edit }
import widgets/dialog
import ../../share/proposal { Proposal }
import ../../src/clashes { Outlook }
import ../../src/experiments { Standing }
import ../../src/history
import ../../src/summary { Summary }
import ../../src/ways_out { WayOut }
import ./clash_card { ClashCard }
import ./decisions { Decisions }
import ./history_list { HistoryList }
import ./layout { Shell }
import ./parts { Facts, StageBadge }
import ./ways_out_list { WaysOutList, consequence, describe, stops }
import ./words

view ExperimentScreen(number: Int) at "/experiments/{number}" in Shell {
  live experiment = await Server.experiments.one(number)
  live happenings = await Server.history.of(number)
  live outlook = await Server.clashes.of(number)
  live proposal = @experiment.proposal
  live is_blocked =
    @outlook is some(it) and it.conflicts.any(conflict => conflict.rival.stage.blocks_rivals())

  <title>{@proposal.title}</title>
  <header>
    <hgroup>
      <h1>{@proposal.title}</h1>
      <p class="row"><StageBadge stage={@experiment.stage}/>{words.byline(@experiment)}</p>
    </hgroup>
    <Decisions experiment={@experiment} is_blocked={@is_blocked}/>
  </header>
  <NextStep experiment={@experiment} happenings={@happenings}/>
  <div class="with-side experiment">
    <div class="stack">
      if @outlook is some(outlook) { <Clashes experiment={@experiment} outlook={outlook}/> }
      <div class="stack last-on-phone"><HistoryList number={number} happenings={@happenings}/></div>
    </div>
    <div class="stack">
      <Terms proposal={@proposal}/>
      if @outlook is some(outlook)
          and @experiment.allowed.has(:revise)
          and not outlook.ways_out.is_empty() {
        <WaysOut experiment={@experiment} ways={outlook.ways_out}/>
      }
    </div>
  </div>
}

view Terms(proposal: Proposal) {
  <div class="stack first-on-phone">
    <h2>"The trial"</h2>
    <Facts trial={proposal.trial}/>
    if not proposal.hypothesis.is_blank() {
      <h2>"Hypothesis"</h2>
      <p class="written">{proposal.hypothesis}</p>
    }
  </div>
}

view Clashes(experiment: Summary, outlook: Outlook) {
  live proposal = experiment.proposal

  <div class="stack">
    <h2>"Clashes"</h2>
    if outlook.is_new_setting and experiment.stage is :waiting {
      <p class="alert">{words.spelling_warning(:experiment_screen, @proposal.trial.setting)}</p>
    } else if outlook.conflicts.is_empty() {
      <p class="alert success">
        "No other experiment would give these customers a different value on these days."
      </p>
    } else if experiment.stage.blocks_rivals() {
      <p class="muted">
        "This experiment keeps its place. The others can't be approved while they clash with it."
      </p>
    }
    for conflict in outlook.conflicts key conflict.rival.number {
      <ClashCard title={@proposal.title} trial={outlook.trial} conflict={conflict}/>
    }
  </div>
}

view WaysOut(experiment: Summary, ways: List<WayOut>) {
  live decision = calls.deciding_on(Standing { number: experiment.number, stage: experiment.stage })

  fn take_way(way: WayOut) {
    change =
      Edit.of(experiment.proposal, Proposal { ..experiment.proposal, trial: way.remedy.trial })
    if await dialog.confirm(
      "{describe(way.remedy)}?",
      detail: consequence(way, experiment),
      accept: "Save the change",
      is_destructive: stops(way, experiment),
    ) {
      _ = await Server.experiments.revise(@decision.seen, change)
    }
  }

  <div class="stack">
    <h2>
      if experiment.stage.is_approved() { "If you'd like to make room" } else { "Ways out" }
    </h2>
    <WaysOutList saved={copy experiment} ways={ways} on.choose={await take_way(value)}/>
  </div>
}

// Says what has to happen next, if it isn't plain from the badge.
view NextStep(experiment: Summary, happenings: List<history.Happening>) {
  live who = if experiment.is_mine { "you choose" } else { "its owner chooses" }

  if experiment.stage is :overdue {
    <p class="alert warning">
      "Its first day came before it was approved. It can't go ahead until {@who} new dates."
    </p>
  }
  if experiment.stage is :sent_back
      and happenings.last_where(it => it.event is :sent_back(_)) is some(latest)
      and latest.event is :sent_back(reason) {
    <p class="alert warning written">{words.objection(latest.author, reason)}</p>
  }
}
