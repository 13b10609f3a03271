// One button for all the proposals that are ready, with its confirmation and its message.
import icons { Icon }
import widgets/dialog
import widgets/toasts
import ../../src/access { Version }
import ../../src/reviews { Case, Tally }
import ./decisions { version_of }

// Draw this however few are ready, so that its confirmation outlasts its button.
pub view ApproveAll(ready: [Case]) {
  var at_opening = Set.of(ready.map(case => version_of(case.experiment)))

  // A copy, since the queue goes on changing while the confirmation is open.
  var listed: List<Case>? = none

  action approve(cases: List<Case>) {
    skip if running

    @listed = none
    versions = cases.map(case => version_of(case.experiment))
    announce(await Server.reviews.approve_all(versions), cases)
  }

  if ready.size >= 2 {
    <button class="primary" disabled={approve.running} on.click={@listed = ready}>
      <Icon name={icons.check_check}/>"Approve all {ready.size.with_commas()}"
    </button>
  }
  if @listed is some(cases) {
    <Confirmation
      cases={cases}
      at_opening={@at_opening}
      on.confirm={approve(cases)}
      on.close={@listed = none}
    />
  }
}

// A card can change after it has been read, and its title wouldn't show that. So this names those
// that aren't as they were when the screen was opened.
view Confirmation(cases: [Case], at_opening: Set<Version>, on.confirm, on.close) {
  live unread =
    cases.filter(case => not at_opening.has(version_of(case.experiment))).map(quoted_title)
  live sent_back = cases.filter(case => case.objection is not none).map(quoted_title)

  <dialog.Dialog class="approve-all" aria-label="Approve all" on.close={on.close()}>
    <h2>"Approve these {cases.size.with_commas()} proposals?"</h2>
    <ol tabindex="0" aria-label="Proposals to approve">
      for case in cases key case.experiment.number {
        <li>{case.experiment.proposal.title}</li>
      }
    </ol>
    if not @sent_back.is_empty() {
      <p class="alert warning">"Sent back, and not approved since: {@sent_back.join(", ")}."</p>
    }
    if not @unread.is_empty() {
      <p class="alert warning">
        "Added or edited since you opened this screen: {@unread.join(", ")}."
      </p>
    }
    if cases.any(case => case.clash_count > 0) {
      <p class="alert warning">
        "If two of these clash with each other, only the first is approved."
      </p>
    }
    <footer>
      <button type="button" on.click={on.close()}>"Cancel"</button>
      <button type="button" class="primary" on.click={on.confirm()}>"Approve them"</button>
    </footer>
  </dialog.Dialog>
}

fn quoted_title(case: Case) -> Text { "“{case.experiment.proposal.title}”" }

// Each is named as it was listed, even if its title has been edited since.
fn announce(tally: Tally, listed: [Case]) {
  count = tally.approved.size
  headline: Text = if count == 0 {
    "Nothing was approved."
  } else {
    "Approved {count.with_noun("experiment", "experiments")}."
  }

  if tally.left_out.is_empty() {
    toasts.show(headline, kind: :success)
    return
  }

  titles = Map.of(listed, case => (case.experiment.number, quoted_title(case)))
  lines = tally.left_out.map(it => "{titles[it.number]} was left out. {it.reason}")
  toasts.show("{headline}\n{lines.join("\n")}", kind: :warning, duration: 0s)
}
