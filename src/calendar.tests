import test_tabs { BrowserTab, css }
import server/scenarios { becomes_true }
import ../share/period { Period }
import ../share/samples { during, green_button }
import ./experiments
import ./helpers/company { company, company_with_layouts }
import ./helpers/requests { approved, version }
import ./helpers/users { invited }
import ./main { play }
import ./reviews

fn titles(tab: BrowserTab) -> List<Text> { tab.texts(css(".who a")) }

fn bar_style(tab: BrowserTab, number: Int) -> Text? {
  tab.attribute(css(".bar[href='/experiments/{number}']"), "style")
}

test "the calendar has the approved experiments, each over its own days" with scenarios, test_tabs {
  play(() => {
    tab = company().ana.open_tab("/calendar")
    expect tab.texts(css(".sheet h2"))
      == ["checkout.button_color", "checkout.default_payment", "onboarding.steps"]
    expect titles(tab) == ["Green button", "Purple for veterans", "Pix first", "Short welcome"]
    expect tab.texts(css(".today b")) == ["5"] and tab.texts(css(".weekend b"))[..2] == ["6", "7"]

    // The green button starts after 7 of March's 31 days, and lasts 14.
    expect bar_style(tab, 1) == "margin-left: 22.6%; width: 45.2%;"
    expect bar_style(tab, 3) == "margin-left: 54.8%; width: 45.2%;"

    tab.click("Next month")
    expect tab.is_visible("April 2027") and titles(tab) == ["Purple for veterans"]
    expect bar_style(tab, 3) == "margin-left: 0%; width: 23.3%;"
    tab.click("Next month")
    expect tab.is_visible("Nothing has been approved for May 2027.")
    tab.click("Today")
    expect tab.is_visible("March 2027")
  })
}

test "a bar has its buckets, if its trial doesn't take them all" with scenarios, test_tabs {
  play(() => {
    tab = company_with_layouts().ana.open_tab("/calendar")
    (pix, grid) = (css(".bar[href='/experiments/4']"), css(".bar[href='/experiments/12']"))
    everyone = "All plans · All of Brazil · Accounts of any age"
    groups = "Trial 0–9 (10%) · Control 10–19 (10%) · {everyone}"
    expect tab.texts(pix) == ["pix · {everyone}"] and tab.texts(grid) == ["grid · {groups}"]
    expect tab.attribute(grid, "data-tip") == "Approved · Mar 8 – Mar 14, 2027 · {groups}"
  })
}

test "proposals can be shown too, and one that's approved joins the calendar"
    with scenarios, test_tabs {
  play(() => {
    team = company()
    tab = team.ana.open_tab("/calendar?month=2027-04&proposals=true")
    expect titles(tab)
      == ["Purple for veterans", "Boleto for firms", "Annual offer", "Two-step welcome"]
    expect tab.count(css(".bar.proposed")) == 3
    tab.click("Show proposals")
    team.eva.send(Server.reviews.approve(version(5)))
    expect becomes_true(15s, () => titles(tab) == ["Purple for veterans", "Boleto for firms"])
  })
}

test "an experiment is on both months that it touches, even by a day" with scenarios, test_tabs {
  play(() => {
    ann = invited("ann")
    (first_day, last_day) =
      (Date { year: 2027, month: 12, day: 31 }, Date { year: 2028, month: 1, day: 1 })
    _ = approved(ann, during(green_button(), Period { first_day, last_day }))
    tab = ann.open_tab("/calendar?month={each("2027-12", "2028-01")}")
    expect (tab.attribute(css(".bar"), "data-tip") else "").contains("Dec 31, 2027 – Jan 1, 2028")
  })
}

test "an empty month has nothing approved, or with proposals shown, nothing planned"
    with scenarios, test_tabs {
  play(() => {
    tab = company().ana.open_tab("/calendar")
    tab.click("Previous month")
    expect tab.texts(css(".empty")) == ["Nothing has been approved for February 2027."]
    tab.click("Show proposals")
    expect tab.texts(css(".empty")) == ["Nothing is planned for February 2027."]
  })
}

test "a month isn't said to have no proposals before they've been fetched"
    with scenarios, test_tabs {
  play(() => {
    ann = invited("ann")
    _ = ann.send(Server.experiments.propose(green_button()))
    tab = ann.open_tab("/calendar")
    tab.set_network(:offline)
    tab.click("Show proposals")
    expect tab.texts(css(".empty")) == ["Nothing has been approved for March 2027."]
  })
}
