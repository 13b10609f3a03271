// An analyst's queue, with all that they need to decide on each proposal.
import time { Date }
import ../../src/reviews { Case }
import ./approve_all { ApproveAll }
import ./clash_card { Example }
import ./decisions { Decisions }
import ./layout { Shell }
import ./parts { Assignment, ExperimentLink, StageBadge }
import ./words

view ReviewScreen() at "/review" in Shell {
  live queue = await Server.reviews.queue()

  <title>"Review"</title>
  <header>
    <hgroup>
      <h1>"Review"</h1><p>"Other people's proposals, with the soonest to start first."</p>
    </hgroup>
  </header>
  <div class="row ready-heading"><h2>"Ready to approve"</h2><ApproveAll ready={@queue.ready}/></div>
  if @queue.ready.is_empty() { <p class="empty">"Nothing is waiting for your approval."</p> }
  <div class="stack ready">
    for case in @queue.ready key case.experiment.number {
      <CaseCard case={case} today={@queue.today} is_blocked={false}/>
    }
  </div>
  if not @queue.blocked.is_empty() {
    <h2>"Blocked by an approved experiment"</h2>
    <div class="stack blocked">
      for case in @queue.blocked key case.experiment.number {
        <CaseCard case={case} today={@queue.today} is_blocked={true}/>
      }
    </div>
  }
}

view CaseCard(case: Case, today: Date, is_blocked: Bool) {
  live experiment = case.experiment
  live proposal = @experiment.proposal
  live trial = @proposal.trial

  <article class="card case">
    <header>
      <div>
        <h3><ExperimentLink experiment={@experiment}/></h3>
        <small class="muted">
          "{words.byline(@experiment)} · starts {starts_in(@trial.period.first_day, today)}"
        </small>
      </div>
      <Decisions experiment={@experiment} is_blocked={is_blocked}/>
    </header>
    if case.objection is some(it) {
      <p class="alert warning written objection">{words.objection(it.analyst, it.reason)}</p>
    }
    <p>
      <Assignment trial={@trial}/>
      <span class="terms">"{words.audience(@trial.audience)} · {words.period(@trial.period)}"</span>
      <span class="terms">{words.split(@trial.buckets)}</span>
    </p>
    if not @proposal.hypothesis.is_blank() { <p class="written muted">{@proposal.hypothesis}</p> }
    if case.is_new_setting {
      <p class="muted">{words.spelling_warning(:queue, @trial.setting)}</p>
    } else if case.clash_count == 0 {
      <p><span class="status success">"No clashes"</span></p>
    }
    for conflict in case.conflicts key conflict.rival.number {
      <p class="verdict">
        if conflict.rival.stage.blocks_rivals() {
          <span class="status danger">"Blocked by"</span>
        } else if is_blocked {
          <span class="status warning">"Also clashes with"</span>
        } else {
          <span class="status warning">"Approving this would block"</span>
        }
        <ExperimentLink experiment={conflict.rival}/>
      </p>
      <Example title={@proposal.title} trial={@trial} conflict={conflict}/>
    }
    if case.clash_count > case.conflicts.size {
      <a href="/experiments/{@experiment.number}">"See all {case.clash_count} clashes"</a>
    }
  </article>
}

fn starts_in(first_day: Date, today: Date) -> Text {
  days = time.days_between(today, first_day)
  if days == 1 { "tomorrow" } else { "in {words.days(days)}" }
}
