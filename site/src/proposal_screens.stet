// The screens for proposing an experiment and for editing one. They share ProposalEditor, but each
// has a <form> and an Autosave of its own, since Stet needs those in the view that has the draft.
import calls
import drafts
import editing { Draft }
import router
import ../../share/audience { AgeRange, Audience, Plan, Region }
import ../../share/period { Period }
import ../../share/proposal { Proposal }
import ../../src/experiments { Groundwork, Standing }
import ./layout { Shell }
import ./proposal_editor { ProposalEditor }

// `after` is the number of an experiment that this one follows up.
view ProposeScreen(after: Int? = none) at "/propose" in Shell {
  live groundwork = await Server.experiments.groundwork(after)
  var draft = Draft<Proposal>.blank().preset((edit new) => suggest(edit new, @groundwork))

  <title>"Propose an experiment"</title>
  <h1>"Propose an experiment"</h1>
  <form
    class="proposal"
    edits={edit @draft}
    key={after else 0}
    on.submit={
      number = await Server.experiments.propose(form)
      form.reset()
      router.replace("/experiments/{number}")
    }
  >
    <drafts.Autosave name="proposal {after else 0}"/>
    <ProposalEditor
      draft={edit @draft}
      saved={none}
      groundwork={@groundwork}
      on.cancel={router.push("/")}
    />
  </form>
}

// A new experiment starts out as two weeks from next Monday, for everyone. A follow-up takes over
// from its original without a gap, if there's still time.
fn suggest(edit draft: Draft<Proposal>, groundwork: Groundwork) {
  next_monday = groundwork.today.monday().plus_days(7) else return
  if groundwork.original is some(original) {
    draft.set(original)
    day_after = original.trial.period.last_day.plus_days(1) else return
    start = if groundwork.today < day_after { day_after } else { next_monday }
    draft.trial.period.set(original.trial.period.moved_to(start) else return)
  } else {
    ages = AgeRange { youngest: 0, oldest: none }
    draft.trial.audience.set(Audience { plans: Plan.all, regions: Region.all, ages })
    last_day = next_monday.plus_days(13) else return
    draft.trial.period.set(Period { first_day: next_monday, last_day })
  }
}

view EditScreen(number: Int) at "/experiments/{number}/edit" in Shell {
  live saved = await Server.experiments.editable(number)
  live groundwork = await Server.experiments.groundwork(none)
  live decision = calls.deciding_on(Standing { number, stage: @saved.stage })
  var draft = Draft.of(@saved.proposal)

  <title>"Edit {@saved.proposal.title}"</title>
  <h1>"Edit “{@saved.proposal.title}”"</h1>
  <form
    class="proposal"
    edits={edit @draft}
    key={number}
    on.submit={
      await Server.experiments.revise(@decision.seen, form)
      router.return_to("/experiments/{number}")
    }
  >
    <drafts.Autosave name="edit"/>
    <ProposalEditor
      draft={edit @draft}
      saved={@saved}
      groundwork={@groundwork}
      on.cancel={router.return_to("/experiments/{number}")}
    />
  </form>
}
