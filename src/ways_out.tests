import test_tabs { BrowserTab, css }
import server/scenarios { move_clock, wait }
import ../share/samples { days, during, green_button, orange_button }
import ./account { joined }
import ./company { company }
import ./experiments { approved, revise_to, shown }
import ./main { play }
import ./reviews { version }

fn offered(tab: BrowserTab) -> List<Text> { tab.texts(css(".ways-out li")) }

test "an owner narrows their way out of two clashes, and can then be approved"
    with scenarios, test_tabs {
  play(() => {
    team = company()
    tab = team.bruno.open_tab("/experiments/2")
    blocked = "Leaves 1 clash, and it's still blocked."
    expect offered(tab) == [
      "Postpone to Apr 8 – Apr 21, 2027 Leaves no clashes.",
      "Narrow to Premium {blocked}",
      "Narrow to Sul {blocked}",
      "Narrow to accounts 91 days or older {blocked}",
      "Start later, on Mar 22, 2027 {blocked}",
      "Narrow to Plus {blocked}",
    ]
    for way in ["Narrow to Sul", "Narrow to Plus"] {
      tab.click(way)
      tab.click("Save the change")
    }

    expect offered(tab).is_empty() and tab.count(css(".clash")) == 0
    team.eva.send(Server.reviews.approve(version(2, revision: 3)))
  })
}

test "only the owner is offered a way out, and is told what it does to their approval"
    with scenarios, test_tabs {
  play(() => {
    team = company()
    expect offered(team.eva.open_tab("/experiments/1")).is_empty()
    tab = team.ana.open_tab("/experiments/1")
    keeps = "Leaves no clashes. It keeps its approval."
    expect offered(tab) == [
      "Narrow to Free {keeps}",
      "Narrow to Nordeste {keeps}",
      "Narrow to accounts 0 to 29 days old {keeps}",
      "End sooner, on Mar 14, 2027 {keeps}",
      "Postpone to Mar 29 – Apr 11, 2027 Leaves no clashes. It needs a new approval.",
    ]
    tab.click("End sooner, on Mar 14, 2027")
    tab.click("Save the change")
    expect shown(team.ana, 1).stage is :scheduled
  })
}

test "an approved experiment is offered a later start until its first day"
    with scenarios, test_tabs {
  play(() => {
    ann = joined("ann")
    _ = approved(ann, during(orange_button(), days(2, 28)))
    _ = ann.send(Server.experiments.propose(green_button()))
    expect offered(ann.open_tab("/experiments/1"))
      .has("Start later, on Mar 22, 2027 Leaves no clashes. It keeps its approval.")
    move_clock(24h)
    expect not ann.open_tab("/experiments/1").is_visible("Start later, on Mar 22, 2027")
  })
}

test "a proposal that missed its start can be postponed to tomorrow" with scenarios, test_tabs {
  play(() => {
    tab = company().bruno.open_tab("/experiments/10")
    tab.click("Postpone to Mar 6 – Mar 20, 2027")
    tab.click("Save the change")
    expect tab.texts(css("hgroup .stage")) == ["In review"]
  })
}

test "a way out doesn't undo an edit that was made while it was being confirmed"
    with scenarios, test_tabs {
  play(() => {
    bruno = company().bruno
    tab = bruno.open_tab("/experiments/2")
    tab.click("Narrow to Sul")
    revise_to(bruno, 2, during(orange_button(), days(16, 28)))
    tab.click("Save the change")
    expect shown(bruno, 2).proposal == during(orange_button(), days(16, 28))
    expect tab.has_text(css("body"), "changed")
  })
}

test "a way out doesn't throw away an approval that came while it was being confirmed"
    with scenarios, test_tabs {
  play(() => {
    team = company()
    tab = team.carla.open_tab("/experiments/7")
    tab.click("Postpone to Apr 5 – Apr 19, 2027")
    team.eva.send(Server.reviews.approve(version(7)))
    tab.click("Save the change")
    expect shown(team.carla, 7).stage is :scheduled
    expect tab.has_text(css("body"), "changed")
  })
}

test "in the editor, a way out fills in the form and saves nothing" with scenarios, test_tabs {
  play(() => {
    bruno = company().bruno
    tab = bruno.open_tab("/experiments/2/edit")
    tab.click("Postpone to Apr 8 – Apr 21, 2027")
    expect tab.value("First day") == "2027-04-08" and tab.count(css(".clash")) == 0
    expect shown(bruno, 2).proposal == orange_button()
  })
}

test "a postponement may step around just the approved experiments" with scenarios, test_tabs {
  play(() => {
    ann = joined("ann")
    _ = approved(ann, during(green_button(), days(8, 10)))
    _ = ann.send(Server.experiments.propose(during(green_button(), days(11, 20))))
    _ = ann.send(Server.experiments.propose(during(orange_button(), days(9, 10))))
    expect offered(ann.open_tab("/experiments/3")).filter(it => it.starts_with("Postpone")) == [
      "Postpone to Mar 21 – Mar 22, 2027 Leaves no clashes.",
      "Postpone to Mar 11 – Mar 12, 2027 Leaves 1 clash, but nothing blocks it.",
    ]
  })
}

test "a proposal that has missed its start is only offered what has new dates"
    with scenarios, test_tabs {
  play(() => {
    bruno = company().bruno
    wait(10 * 24h)  // It's March 15, the orange button's first day.
    expect bruno.open_tab("/experiments/2").texts(css(".ways-out b"))
      == ["Postpone to Apr 8 – Apr 21, 2027", "Start later, on Mar 22, 2027"]
  })
}
