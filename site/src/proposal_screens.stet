// The screens for proposing an experiment and for editing one.
import calls
import drafts
import editing { Draft }
import router
import ../../share/audience { AgeRange, Audience, Plan, Region }
import ../../share/period { Period }
import ../../share/proposal { Proposal }
import ../../src/experiments { Groundwork, Standing }
import ./layout { Shell }
import ./preview { Preview }
import ./proposal_fields { ProposalFields }

// `after` is the number of an experiment that this one follows up.
view ProposeScreen(after: Int? = none) at "/propose" in Shell {
  live groundwork = await Server.experiments.groundwork(after)
  var draft = Draft<Proposal>.blank().preset((edit new) => suggest(edit new, @groundwork))

  <title>"Propose an experiment"</title>
  <h1>"Propose an experiment"</h1>
  <form
    class="proposal"
    edits={edit @draft}
    key={after else 0}
    on.submit={
      number = await Server.experiments.propose(form)
      form.reset()
      router.replace("/experiments/{number}")
    }
  >
    <div class="stack entries">
      <drafts.Autosave name="proposal {after else 0}"/>
      <ProposalFields draft={edit @draft} settings={@groundwork.settings}/>
    </div>
    <Preview saved={none} today={@groundwork.today} draft={edit @draft}/>
    <footer>
      <button
        type="button"
        on.click={
          form.reset()
          router.push("/")
        }
      >
        "Cancel"
      </button>
      <button class="primary">"Send for review"</button>
    </footer>
  </form>
}

// A new experiment starts out as two weeks from next Monday, for everyone. A follow-up takes over
// from its original without a gap, if there's still time.
fn suggest(edit draft: Draft<Proposal>, groundwork: Groundwork) {
  next_monday = groundwork.today.monday().plus_days(7) else return
  if groundwork.original is some(original) {
    draft.set(original)
    day_after = original.trial.period.last_day.plus_days(1) else return
    start = if groundwork.today < day_after { day_after } else { next_monday }
    draft.trial.period.set(original.trial.period.moved_to(start) else return)
  } else {
    ages = AgeRange { youngest: 0, oldest: none }
    draft.trial.audience.set(Audience { plans: Plan.all, regions: Region.all, ages })
    last_day = next_monday.plus_days(13) else return
    draft.trial.period.set(Period { first_day: next_monday, last_day })
  }
}

view EditScreen(number: Int) at "/experiments/{number}/edit" in Shell {
  live saved = await Server.experiments.editable(number)
  live groundwork = await Server.experiments.groundwork(none)
  live decision = calls.deciding_on(Standing { number, stage: @saved.stage })
  var draft = Draft.of(@saved.proposal)

  <title>"Edit {@saved.proposal.title}"</title>
  <h1>"Edit “{@saved.proposal.title}”"</h1>
  <form
    class="proposal"
    edits={edit @draft}
    key={number}
    on.submit={
      await Server.experiments.revise(@decision.seen, form)
      router.return_to("/experiments/{number}")
    }
  >
    <div class="stack entries">
      <drafts.Autosave name="edit"/>
      <ProposalFields draft={edit @draft} settings={@groundwork.settings}/>
    </div>
    <Preview saved={@saved} today={@groundwork.today} draft={edit @draft}/>
    <footer>
      <button
        type="button"
        on.click={
          form.reset()
          router.return_to("/experiments/{number}")
        }
      >
        "Cancel"
      </button>
      <button class="primary">"Save"</button>
    </footer>
  </form>
}
