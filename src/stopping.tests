// Nobody stops a running experiment from the page without first being told that it will stop. In
// the company, number 4 is Carla's "Pix first", which is running from March 2 to 31.
import test_tabs { BrowserTab, css }
import server/scenarios { wait }
import ../share/samples { days, during }
import ./company { Company, company }
import ./experiments { shown }
import ./main { play }

const warning =
  "It's running. This stops it today, and the days that it has run leave the calendar."

// Bruno proposes another value for all of Pix first's customers, from March 8 to 14.
fn company_with_card_first() -> Company {
  team = company()
  var card = during(shown(team.bruno, 4).proposal, days(8, 14))
  (card.title, card.trial.value) = ("Card first", "card")
  _ = team.bruno.send(Server.experiments.propose(card))
  team
}

fn is_warned(tab: BrowserTab, place: Str) -> Bool {
  tab.texts(css(place)).any(it => it.contains(warning))
}

test "postponing a running experiment has the warning on its button and in its confirmation"
    with scenarios, test_tabs {
  play(() => {
    tab = company_with_card_first().carla.open_tab("/experiments/4")
    (sooner, postpone) = ("End sooner, on Mar 7, 2027", "Postpone to Apr 15 – May 14, 2027")
    offered = tab.texts(css(".ways-out li"))
    expect offered.has("{sooner} Leaves no clashes. It keeps its approval.")
    expect offered.has("{postpone} {warning} Leaves no clashes. It needs a new approval.")

    tab.click(sooner)
    expect tab.has_text(css("dialog"), "It keeps its approval.") and not is_warned(tab, "dialog")
    tab.click("Cancel")
    tab.click(postpone)
    expect tab.has_text(css("dialog"), "It needs a new approval.") and is_warned(tab, "dialog")
    tab.click("Save the change")
    expect tab.texts(css("hgroup .stage")) == ["In review"]
  })
}

test "a later first day that's typed by hand has the warning, and is saved with its approval"
    with scenarios, test_tabs {
  play(() => {
    carla = company().carla
    tab = carla.open_tab("/experiments/4/edit")
    tab.type("First day", "2027-03-15")
    expect is_warned(tab, ".notices .warning")
    expect tab.has_text(css(".notices"), "It keeps its approval")
    tab.click("Save")
    expect tab.texts(css("hgroup .stage")) == ["Approved"]
    expect shown(carla, 4).proposal.trial.period == days(15, 31)
  })
}

test "a narrowing that keeps the first day has no warning, and goes on running"
    with scenarios, test_tabs {
  play(() => {
    tab = company().carla.open_tab("/experiments/4/edit")
    tab.click("Free")
    tab.type("Last day", "2027-03-05")
    expect not is_warned(tab, "body")
    tab.click("Save")
    expect tab.texts(css("hgroup .stage")) == ["Running"]
  })
}

test "a widening that can't be saved has no warning, but the ways out that would stop it do"
    with scenarios, test_tabs {
  play(() => {
    tab = company().carla.open_tab("/experiments/4/edit")
    tab.type("Last day", "2027-04-07")
    expect tab.has_text(css(".notices .danger"), "Choose a first day after today")
    expect not is_warned(tab, ".notices")
    offered = tab.texts(css(".ways-out li"))
    expect offered.filter(it => it.starts_with("Postpone")).map(it => it.contains(warning))
      == [true, true]
    expect offered.has("End sooner, on Mar 31, 2027 Leaves no clashes. It keeps its approval.")
  })
}

test "a later first day has the warning only once the experiment has begun"
    with scenarios, test_tabs {
  play(() => {
    ana = company().ana
    (waited, has_begun) = each((0, false), (2, false), (3, true))
    wait(waited * 24h)
    tab = ana.open_tab("/experiments/1/edit")
    tab.type("First day", "2027-03-10")
    expect is_warned(tab, ".notices") == has_begun
  })
}

test "Send back has the warning only for an experiment that's running" with scenarios, test_tabs {
  play(() => {
    eva = company().eva
    loses_approval: Text = "This takes away its approval, and it comes off the calendar."
    tab = eva.open_tab("/experiments/4")
    tab.click("Send back Pix first")
    expect tab.texts(css("dialog .warning")) == [warning, loses_approval]
    tab.visit("/experiments/1")
    tab.click("Send back Green button")
    expect tab.texts(css("dialog .warning")) == [loses_approval]
  })
}
