// What's in the form for a proposal, whether it's new or is being edited.
import editing { Draft }
import ../../share/proposal { Proposal }
import ../../src/experiments { Groundwork }
import ../../src/summary { Summary }
import ./preview { Preview }
import ./proposal_fields { ProposalFields }

// `saved` is none for a new proposal. `on.cancel` is called once what was typed has been dropped.
pub view ProposalEditor(
  edit draft: Draft<Proposal>,
  saved: Summary?,
  groundwork: Groundwork,
  on.cancel,
) {
  <ProposalFields draft={edit @draft} settings={groundwork.settings}/>
  <Preview saved={saved} today={groundwork.today} draft={edit @draft}/>
  <footer>
    <button
      type="button"
      on.click={
        form.reset()
        on.cancel()
      }
    >
      "Cancel"
    </button>
    <button class="primary">
      if saved is none { "Send for review" } else { "Save" }
    </button>
  </footer>
}
