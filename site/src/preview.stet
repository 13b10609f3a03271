// Checks a proposal while it's being typed.
import calls
import editing { Draft }
import time { Date }
import ../../share/proposal { Proposal }
import ../../share/stopping
import ../../share/trial { Trial }
import ../../src/clashes { Outlook }
import ../../src/summary { Summary }
import ./clash_card { ClashCard }
import ./ways_out_list { WaysOutList }
import ./words

// `saved` is none for a new proposal.
pub view Preview(saved: Summary?, today: Date, edit draft: Draft<Proposal>) {
  live title = if @draft.title.text().is_blank() { "this experiment" } else { @draft.title.text() }
  live would_stop = saved is some(it)
    and @draft.value() is some(typed)
    and stopping.if_sent(it.stage, it.proposal.trial, typed.trial, today)

  <aside class="stack preview" aria-label="Clash check">
    <h2>"Clash check"</h2>
    if @would_stop {
      <div class="stack notices stopping" role="alert">
        <p class="alert warning">{words.stop_warning}</p>
      </div>
    }
    if @draft.trial.value() is some(trial) {
      <Check saved={saved} title={@title} trial={trial} on.choose={@draft.trial.set(value)}/>
    } else {
      <p class="empty">
        "Once there's a setting, a value, dates, an audience and valid buckets, any clashes show up here."
      </p>
    }
  </aside>
}

view Check(saved: Summary?, title: Str, trial: Trial, on.choose: Trial) {
  live latest = Server.clashes.preview(saved?.number, trial)
  live kept = calls.keep_previous(@latest)
  var is_overdue = false

  // The last answer stays for a moment, so that typing doesn't make it flicker. Any longer, and it
  // would be taken for the answer about what's in the form now.
  task watch_the_wait {
    restart on @latest is none

    @is_overdue = false
    if @latest is not none { return }
    await sleep(1s)
    @is_overdue = true
  }

  if @is_overdue {
    <p class="empty" role="status">"This hasn't been checked yet. Waiting for the server…"</p>
  }

  // A way out of an earlier check is ignored, since it would undo what's been typed since.
  <div class="stack" aria-busy={@kept.is_stale}>
    if not @is_overdue and @kept.value is some(outlook) {
      <Notices outlook={outlook}/>
      if not outlook.ways_out.is_empty() {
        <WaysOutList
          saved={saved}
          ways={outlook.ways_out}
          on.choose={if outlook.trial == trial { on.choose(value.remedy.trial) }}
        />
      }
      for conflict in outlook.conflicts key conflict.rival.number {
        <ClashCard title={title} trial={outlook.trial} conflict={conflict}/>
      }
    }
  </div>
}

view Notices(outlook: Outlook) {
  <div class="stack notices" role="status">
    match outlook.effect {
      :unapproved => {}
      :keeps_approval => <p class="alert success">
        "It keeps its approval, since nobody new would get the value or join the control."
      </p>
      :loses_approval => <p class="alert warning">
        "This goes beyond what was approved. Saving takes it off the calendar until an analyst approves it again."
      </p>
    }
    if outlook.problem is some(problem) { <p class="alert danger">{problem}</p> }
    if outlook.is_new_setting {
      <p class="alert">{words.spelling_warning(:form, outlook.trial.setting)}</p>
    } else if outlook.conflicts.is_empty() {
      <p class="alert success">"No clashes. Nobody would get two values."</p>
    } else if outlook.effect is :keeps_approval {
      <p>"It goes ahead of the proposals below, but you could make room for them."</p>
    } else {
      <p>
        "This has {outlook.conflicts.size.with_noun("clash", "clashes")}. Narrow it or postpone it to keep clear."
      </p>
    }
  </div>
}
