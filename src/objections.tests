// What the queue and "Approve all" say of a proposal that has been sent back. In the company, Eva
// has sent back number 9, Ana's "Annual offer".
import test_tabs { BrowserTab, css }
import server/scenarios { TestClient }
import ../share/proposal { Proposal }
import ./account { signed_in }
import ./company { company_with_layouts }
import ./experiments { revise_to, shown }
import ./history { act }
import ./main { play }
import ./reviews { version }

fn objections(tab: BrowserTab) -> List<Text> { tab.texts(css(".case .objection")) }

// Opens the confirmation, and gives what it says of any sending back.
fn confirming(tab: BrowserTab) -> List<Text> {
  tab.click(css(".ready-heading > button"))
  tab.texts(css("dialog .alert")).filter(it => it.lower_ascii().contains("sent back"))
}

fn send_back(analyst: TestClient, number: Int, reason: Str) {
  seen = version(number, revision: shown(analyst, number).revision)
  analyst.send(Server.reviews.send_back(seen, reason))
}

fn retitle(owner: TestClient, number: Int, title: Str) {
  revise_to(owner, number, Proposal { ..shown(owner, number).proposal, title })
}

test "a proposal that's back in the queue has its objection, and can still be approved with the rest"
    with scenarios, test_tabs {
  play(() => {
    team = company_with_layouts()
    act(team.ana, 9, :resubmit)
    tab = each(team.eva, signed_in("admin")).open_tab("/review")
    expect objections(tab)
      == ["Eva Rocha sent this back: “Finance hasn't signed off on this discount yet.”"]
    expect tab.has_text(css(".ready .case", showing: "Annual offer"), "Finance hasn't signed off")
    expect confirming(tab) == ["Sent back, and not approved since: “Annual offer”."]
    tab.click("Approve them")
    expect shown(team.eva, 9).stage is :scheduled
  })
}

test "a card has the latest objection, until the proposal has been approved"
    with scenarios, test_tabs {
  play(() => {
    team = company_with_layouts()
    act(team.ana, 9, :resubmit)
    send_back(team.eva, 9, "Legal has to read the wording.")
    retitle(team.ana, 9, "Yearly offer")
    tab = team.eva.open_tab("/review")
    expect objections(tab) == ["Eva Rocha sent this back: “Legal has to read the wording.”"]

    tab.click("Approve Yearly offer")
    var wider = shown(team.ana, 9).proposal
    wider.trial.audience.plans = [:plus, :premium, :business]
    revise_to(team.ana, 9, wider)
    tab.reload()
    expect tab.texts(css(".ready h3")).has("Yearly offer")
    expect objections(tab) == [] and confirming(tab) == []
  })
}
