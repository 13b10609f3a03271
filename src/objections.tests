// What the queue and "Approve all" say of a proposal that has been sent back. In the company, Eva
// has sent back number 9, Ana's "Annual offer".
import random
import test_tabs { BrowserTab, css }
import server/scenarios { TestClient, wait }
import ../share/proposal { Proposal }
import ../share/samples { green_button, orange_button, split }
import ./experiments
import ./helpers/company { company_with_layouts, layout }
import ./helpers/requests { decide, revise_to, shown }
import ./helpers/users { invited, signed_in }
import ./history
import ./main { play }

fn objections(tab: BrowserTab) -> List<Text> { tab.texts(css(".case .objection")) }

// Opens the confirmation, and gives what it says of any sending back.
fn confirmation_objections(tab: BrowserTab) -> List<Text> {
  tab.click(css(".ready-heading > button"))
  tab.texts(css("dialog .alert")).filter(it => it.lower_ascii().contains("sent back"))
}

fn retitle(owner: TestClient, number: Int, title: Str) {
  revise_to(owner, number, Proposal { ..shown(owner, number).proposal, title })
}

test "a proposal that's back in the queue has its objection, and can still be approved with the rest"
    with scenarios, test_tabs {
  play(() => {
    team = company_with_layouts()
    decide(team.ana, 9, :resubmit)
    tab = each(team.eva, signed_in("admin")).open_tab("/review")
    expect objections(tab)
      == ["Eva Rocha sent this back: “Finance hasn't signed off on this discount yet.”"]
    expect tab.has_text(css(".ready .case", showing: "Annual offer"), "Finance hasn't signed off")
    expect confirmation_objections(tab) == ["Sent back, and not approved since: “Annual offer”."]
    tab.click("Approve them")
    expect shown(team.eva, 9).stage is :scheduled
  })
}

test "a card has the latest objection, until the proposal has been approved"
    with scenarios, test_tabs {
  play(() => {
    team = company_with_layouts()
    decide(team.ana, 9, :resubmit)
    decide(team.eva, 9, :send_back("Legal has to read the wording."))
    retitle(team.ana, 9, "Yearly offer")
    tab = team.eva.open_tab("/review")
    expect objections(tab) == ["Eva Rocha sent this back: “Legal has to read the wording.”"]

    tab.click("Approve Yearly offer")
    var wider = shown(team.ana, 9).proposal
    wider.trial.audience.plans = [:plus, :premium, :business]
    revise_to(team.ana, 9, wider)
    tab.reload()
    expect tab.texts(css(".ready h3")).has("Yearly offer")
    expect objections(tab) == [] and confirmation_objections(tab) == []
  })
}

// `unanswered` has what to say of each experiment that was sent back, and not approved since.
fn check_screen(tab: BrowserTab, unanswered: Map<Text, Text>) {
  (titles, cards) = (tab.texts(css(".case h3")), tab.texts(css(".case")))
  expect objections(tab) == titles.filter_map(title => unanswered.get(title).map(it => Text(it)))
  for i, title in titles {
    expect cards[i].contains("sent this back") == unanswered.has(title)
  }

  ready = tab.texts(css(".ready h3"))
  if ready.size < 2 { return }
  named = confirmation_objections(tab).join("")
  expect ready.filter(title => named.contains(title))
    == ready.filter(title => unanswered.has(title))
  tab.click("Cancel")
}

test "whatever has happened to a proposal, it's shown as sent back just until it's approved"
    with scenarios, test_tabs {
  set_time_limit(2m)
  play(() => {
    var rng = random.new(each(0..8)), unanswered = Map<Text, Text>()
    (ann, analysts) = (invited("ann"), [invited("eva", :analyst), invited("gil", :analyst)])

    // The first two clash, so either may be blocked.
    for proposal in [green_button(), orange_button(), layout("Grid", "grid", split((0, 9)))] {
      _ = ann.send(Server.experiments.propose(proposal))
    }

    tab = signed_in("admin").open_tab("/review")
    for step in 0..40 {
      (number, who) = (1 + rng.below(3), rng.below(2))
      var proposal = shown(ann, number).proposal
      match rng.below(6) {
        0 | 1 if shown(ann, number).stage is not :sent_back => {
          decide(analysts[who], number, :send_back("Reason {step}."))
          unanswered[proposal.title] = "{["eva", "gil"][who]} sent this back: “Reason {step}.”"
        }
        0 | 1 => decide(ann, number, :resubmit)
        2 if tab.texts(css(".ready h3")).has(proposal.title) => {
          decide(analysts[who], number, :approve)
          _ = unanswered.swap_remove(proposal.title)
        }
        3 => analysts[who].send(Server.history.comment(number, "Looks fine now."))
        4 => revise_to(ann, number, Proposal { ..proposal, hypothesis: "Guess {step}." })
        else => {
          proposal.trial.value = "value {step}"
          revise_to(ann, number, proposal)
        }
      }

      wait(5s)  // The screen hears of a change within a few seconds.
      check_screen(tab, unanswered)
    }
  })
}
