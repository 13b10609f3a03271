// The buttons for what this person may do to an experiment.
import calls
import icons { Icon }
import widgets/dialog
import widgets/toasts
import ../../share/event { Comment }
import ../../src/access { Version }
import ../../src/experiments
import ../../src/reviews
import ../../src/summary { Summary }
import ./words

// What a decision tells the server that this person was shown.
pub fn version_of(experiment: Summary) -> Version {
  Version {
    number: experiment.number,
    revision: experiment.revision,
    is_running: experiment.stage is :running,
  }
}

// Each decision is on the revision that's shown. If that has changed, or the experiment has begun
// to run, it's refused once and says so.
pub view Decisions(experiment: Summary, is_blocked: Bool) {
  live decision = calls.deciding_on(version_of(experiment))
  live title = experiment.proposal.title
  var is_sending_back = false

  fn approve() {
    message: Text = "“{@title}” is on the calendar."
    await Server.reviews.approve(@decision.seen)
    toasts.show(message, kind: :success)
  }

  fn withdraw() {
    if await dialog.confirm(
      "Withdraw “{@title}”?",
      detail: withdrawal_warning(experiment),
      accept: "Withdraw it",
      is_destructive: true,
    ) {
      await Server.experiments.withdraw(@decision.seen)
    }
  }

  <div class="row decisions">
    if experiment.allowed.has(:withdraw) {
      <button class="ghost" on.click={await withdraw()}>"Withdraw"</button>
    }
    if experiment.allowed.has(:resubmit) {
      <button on.click={await Server.experiments.resubmit(@decision.seen)}>
        "Ask for review again"
      </button>
    }
    if experiment.is_mine and (experiment.stage.is_approved() or experiment.stage.is_over()) {
      <a class="button" href="/propose?after={experiment.number}">
        <Icon name={icons.copy_plus}/>"Follow up"
      </a>
    }
    if experiment.allowed.has(:revise) {
      <a class="button primary" href="/experiments/{experiment.number}/edit">
        <Icon name={icons.pencil}/>"Edit"
      </a>
    }
    if experiment.allowed.has(:send_back) {
      <button aria-label="Send back {@title}" on.click={@is_sending_back = true}>
        <Icon name={icons.undo_2}/>"Send back"
      </button>
    }
    if experiment.allowed.has(:approve) {
      <button
        class="primary"
        aria-label="Approve {@title}"
        disabled={is_blocked}
        on.click={await approve()}
      >
        <Icon name={icons.check}/>"Approve"
      </button>
    }
  </div>
  if @is_sending_back {
    <SendBackDialog
      experiment={experiment}
      on.send={
        await Server.reviews.send_back(@decision.seen, value)
        @is_sending_back = false
      }
      on.close={@is_sending_back = false}
    />
  }
}

fn withdrawal_warning(experiment: Summary) -> Str {
  match experiment.stage {
    :running => "It comes off the calendar at once, with the days that it has run. To keep those, edit it to end today instead."
    :scheduled => "It comes off the calendar. That can't be undone."
    else => "That can't be undone."
  }
}

view SendBackDialog(experiment: Summary, on.send: Comment, on.close) {
  fn send(reason: Comment) { await on.send(reason) }

  <dialog.Dialog aria-label="Send back" on.close={on.close()}>
    <form on.submit={await send(form)}>
      <h2>"Send back “{experiment.proposal.title}”"</h2>
      if experiment.stage is :running { <p class="alert warning">{words.stop_warning}</p> }
      if experiment.stage.is_approved() {
        <p class="alert warning">"This takes away its approval, and it comes off the calendar."</p>
      }
      <label>
        "What should {experiment.owner} change?"
        <textarea name="reason" rows="3" required autofocus></textarea>
      </label>
      <footer>
        <button type="button" on.click={on.close()}>"Cancel"</button>
        <button class="primary">"Send it back"</button>
      </footer>
    </form>
  </dialog.Dialog>
}
