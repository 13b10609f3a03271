import test_tabs { BrowserTab, css }
import server/scenarios
import ../share/samples { days, during, orange_button }
import ./company { company }
import ./experiments { revise_to, shown }
import ./main { play }
import ./reviews { version }

fn offered(tab: BrowserTab) -> List<Text> { tab.texts(css(".ways-out li")) }

test "an owner narrows their way out of two clashes, and can then be approved"
    with scenarios, test_tabs {
  play(() => {
    team = company()
    tab = team.bruno.open_tab("/experiments/2")
    blocked = "Leaves 1 clash, and it's still blocked."
    expect offered(tab) == [
      "Postpone to Apr 8 – Apr 21, 2027 Leaves no clashes.",
      "Narrow to Premium {blocked}",
      "Narrow to Sul {blocked}",
      "Narrow to accounts 91 days or older {blocked}",
      "Start later, on Mar 22, 2027 {blocked}",
      "Narrow to Plus {blocked}",
    ]
    for way in ["Narrow to Sul", "Narrow to Plus"] {
      tab.click(way)
      tab.click("Save the change")
    }

    expect offered(tab).is_empty() and tab.count(css(".clash")) == 0
    team.eva.send(Server.reviews.approve(version(2, revision: 3)))
  })
}

test "only the owner is offered a way out, and is told what it does to their approval"
    with scenarios, test_tabs {
  play(() => {
    team = company()
    expect offered(team.eva.open_tab("/experiments/1")).is_empty()
    tab = team.ana.open_tab("/experiments/1")
    keeps = "Leaves no clashes. It keeps its approval."
    expect offered(tab) == [
      "Narrow to Free {keeps}",
      "Narrow to Nordeste {keeps}",
      "Narrow to accounts 0 to 29 days old {keeps}",
      "End sooner, on Mar 14, 2027 {keeps}",
      "Postpone to Mar 29 – Apr 11, 2027 Leaves no clashes. It needs a new approval.",
    ]
    tab.click("End sooner, on Mar 14, 2027")
    tab.click("Save the change")
    expect shown(team.ana, 1).stage is :scheduled
  })
}

test "a proposal that missed its start can be postponed to tomorrow" with scenarios, test_tabs {
  play(() => {
    tab = company().bruno.open_tab("/experiments/10")
    tab.click("Postpone to Mar 6 – Mar 20, 2027")
    tab.click("Save the change")
    expect tab.texts(css("hgroup .stage")) == ["In review"]
  })
}

test "a way out doesn't undo an edit that was made while it was being confirmed"
    with scenarios, test_tabs {
  play(() => {
    bruno = company().bruno
    tab = bruno.open_tab("/experiments/2")
    tab.click("Narrow to Sul")
    revise_to(bruno, 2, during(orange_button(), days(16, 28)))
    tab.click("Save the change")
    expect shown(bruno, 2).proposal == during(orange_button(), days(16, 28))
    expect tab.has_text(css("body"), "changed")
  })
}

test "in the editor, a way out fills in the form and saves nothing" with scenarios, test_tabs {
  play(() => {
    bruno = company().bruno
    tab = bruno.open_tab("/experiments/2/edit")
    tab.click("Postpone to Apr 8 – Apr 21, 2027")
    expect tab.value("First day") == "2027-04-08" and tab.count(css(".clash")) == 0
    expect shown(bruno, 2).proposal == orange_button()
  })
}
