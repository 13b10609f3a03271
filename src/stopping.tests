// Nobody stops a running experiment from the page without first being told that it will stop. In
// the company, number 4 is Carla's "Pix first", which is running from March 2 to 31.
import test_tabs { BrowserTab, css }
import server/scenarios { TestClient, becomes_true, move_clock, wait }
import ../share/samples { days, during, green_button, orange_button }
import ./calendar
import ./experiments
import ./helpers/company { Company, company }
import ./helpers/requests { approved, shown }
import ./helpers/screens { is_in_sight }
import ./helpers/users { invited, signed_in }
import ./main { play }

const warning =
  "It's running. This stops it today, and the days that it has run leave the calendar."

// Bruno proposes another value for all of Pix first's customers, from March 8 to 14.
fn company_with_card_first() -> Company {
  team = company()
  var card = during(shown(team.bruno, 4).proposal, days(8, 14))
  (card.title, card.trial.value) = ("Card first", "card")
  _ = team.bruno.send(Server.experiments.propose(card))
  team
}

fn is_warned(tab: BrowserTab, place: Str) -> Bool {
  tab.texts(css(place)).any(it => it.contains(warning))
}

test "postponing a running experiment has the warning on its button and in its confirmation"
    with scenarios, test_tabs {
  play(() => {
    tab = company_with_card_first().carla.open_tab("/experiments/4")
    (sooner, postpone) = ("End sooner, on Mar 7, 2027", "Postpone to Apr 15 – May 14, 2027")
    expect tab.texts(css(".ways-out li")) == [
      "{sooner} Leaves no clashes. It keeps its approval.",
      "{postpone} {warning} Leaves no clashes. It needs a new approval.",
    ]

    tab.click(sooner)
    expect tab.has_text(css("dialog"), "It keeps its approval.") and not is_warned(tab, "dialog")
    tab.click("Cancel")
    tab.click(postpone)
    expect tab.has_text(css("dialog"), "It needs a new approval.") and is_warned(tab, "dialog")
    tab.click("Save the change")
    expect tab.texts(css("hgroup .stage")) == ["In review"]
  })
}

test "the editor doesn't offer to start a running experiment later, whatever its first day says"
    with scenarios, test_tabs {
  play(() => {
    team = company_with_card_first()
    tab = team.carla.open_tab("/experiments/4/edit")
    tab.type("First day", each("2027-03-02", "2027-03-10"))
    offered = tab.texts(css(".ways-out b"))
    expect offered.any(it => it.starts_with("Postpone"))
    expect not offered.any(it => it.starts_with("Start later"))
    expect team.bruno.open_tab("/experiments/2").is_visible("Start later, on Mar 22, 2027")
  })
}

test "a later first day that's typed by hand has the warning, and is saved with its approval"
    with scenarios, test_tabs {
  play(() => {
    carla = company().carla
    tab = carla.open_tab("/experiments/4/edit")
    tab.type("First day", "2027-03-15")
    expect is_warned(tab, ".notices .warning")
    expect tab.has_text(css(".notices"), "It keeps its approval")
    tab.click("Save")
    expect tab.texts(css("hgroup .stage")) == ["Approved"]
    expect shown(carla, 4).proposal.trial.period == days(15, 31)
  })
}

test "on a phone, the editor's warning is in sight from the first day and from Save"
    with scenarios, test_tabs {
  play(() => {
    tab = company_with_card_first().carla.open_tab("/experiments/4/edit")
    tab.resize(390, 800)
    tab.type("First day", "2027-03-10")
    for control in ["First day", "Save"] {
      tab.focus(control)
      expect is_in_sight(tab, css(".stopping"), 800.0)
    }
  })
}

test "on a laptop, the editor's warning is in sight from Save, even beside a short clash check"
    with scenarios, test_tabs {
  play(() => {
    tab = company().carla.open_tab("/experiments/4/edit")
    tab.resize(1280, 650)
    tab.type("First day", "2027-03-10")
    tab.focus("Save")
    expect is_in_sight(tab, css(".stopping"), 650.0)
  })
}

test "a narrowing that keeps the first day has no warning, and goes on running"
    with scenarios, test_tabs {
  play(() => {
    tab = company().carla.open_tab("/experiments/4/edit")
    tab.click("Free")
    tab.type("Last day", "2027-03-05")
    expect not is_warned(tab, "body")
    tab.click("Save")
    expect tab.texts(css("hgroup .stage")) == ["Running"]
  })
}

test "a widening that can't be saved has no warning, but the ways out that would stop it do"
    with scenarios, test_tabs {
  play(() => {
    tab = company().carla.open_tab("/experiments/4/edit")
    tab.type("Last day", "2027-04-07")
    refusal: Text = "This can't be saved. Choose a first day after today, so that an analyst can review this before it starts. Or propose a follow-up, which lets it carry on without a break."
    expect tab.texts(css(".notices .danger")) == [refusal]
    expect not is_warned(tab, ".notices")
    offered = tab.texts(css(".ways-out li"))
    expect offered.filter(it => it.starts_with("Postpone")).map(it => it.contains(warning))
      == [true, true]
    expect offered.has("End sooner, on Mar 31, 2027 Leaves no clashes. It keeps its approval.")
    tab.click("Save")
    expect tab.texts(css(".field-error")) == [refusal]
  })
}

test "a later first day has the warning only once the experiment has begun"
    with scenarios, test_tabs {
  play(() => {
    ana = company().ana
    (waited, has_begun) = each((0, false), (2, false), (3, true))
    wait(waited * 24h)
    tab = ana.open_tab("/experiments/1/edit")
    tab.type("First day", "2027-03-10")
    expect is_warned(tab, ".notices") == has_begun
  })
}

test "Send back has the warning only for an experiment that's running" with scenarios, test_tabs {
  play(() => {
    eva = company().eva
    loses_approval: Text = "This takes away its approval, and it comes off the calendar."
    tab = eva.open_tab("/experiments/4")
    tab.click("Send back Pix first")
    expect tab.texts(css("dialog .warning")) == [warning, loses_approval]
    tab.visit("/experiments/1")
    tab.click("Send back Green button")
    expect tab.texts(css("dialog .warning")) == [loses_approval]
  })
}

// ## Every way to stop one

// Ann's green button is approved for March 4 to 21, and her orange one clashes with it from the
// 15th to the 18th. It's March 3, or March 5 if the green one has begun.
fn owner_of_green(has_begun: Bool) -> TestClient {
  ann = invited("ann")
  _ = approved(ann, during(green_button(), days(4, 21)))
  _ = ann.send(Server.experiments.propose(during(orange_button(), days(15, 18))))
  wait(if has_begun { 4 * 24h } else { 2 * 24h })
  ann
}

// The harm itself, judged by the calendar and none of the rules.
fn is_on_the_calendar_today(member: TestClient) -> Bool {
  sheet = member.send(Server.calendar.sheet(none, false))
  sheet.lanes.any(lane => lane.experiments.any(it => it.proposal.trial.period.has(sheet.today)))
}

// Whether pressing this button stops the experiment.
fn is_stopped_by(tab: BrowserTab, button: Str, member: TestClient) -> Bool {
  was_running = is_on_the_calendar_today(member)
  tab.click(button)
  was_running and not is_on_the_calendar_today(member)
}

test "whatever is typed, the editor warns just when Save would stop it, even if the check is slow"
    with scenarios, test_tabs {
  set_time_limit(3m)
  play(() => {
    (has_begun, is_slow) = each((false, false), (true, false), (true, true))
    ann = owner_of_green(has_begun)
    tab = ann.open_tab("/experiments/1/edit")
    (field, typed) = each(
      ("Oldest account, in days", "30"),
      ("Last day", "2027-03-28"),
      ("Trial value", "green\u{a0}"),
      ("Title", " "),
    )
    tab.type(field, typed)
    if is_slow {
      tab.set_network(:late_reply(20s), only: "clashes/preview", optional: true)
    }

    tab.type("First day", "2027-03-0{each(3, 4, 5, 6)}")
    was_warned = is_warned(tab, ".notices")
    if is_slow { wait(30s) }  // The form isn't sent while its check is loading.
    expect is_stopped_by(tab, "Save", ann) == was_warned
  })
}

test "every way out warns on its button, and again before it's saved, just when it would stop it"
    with scenarios, test_tabs {
  set_time_limit(3m)
  play(() => {
    ann = owner_of_green(each(false, true))
    typed: (Str, Str)? = each(none, ("First day", "2027-03-10"), ("Last day", "2027-03-28"))
    tab = ann.open_tab(if typed is none { "/experiments/1" } else { "/experiments/1/edit" })
    if typed is some((field, day)) { tab.type(field, day) }

    i = each(0..6)
    (ways, buttons) = (tab.texts(css(".ways-out b")), tab.texts(css(".ways-out li")))
    expect not ways.is_empty()
    if i >= ways.size { return }
    tab.click(ways[i])
    (place, save) = if typed is none { ("dialog", "Save the change") } else { (".notices", "Save") }
    was_warned = is_warned(tab, place)
    expect buttons[i].contains(warning) == was_warned
    expect is_stopped_by(tab, save, ann) == was_warned
  })
}

test "if it begins while someone is making up their mind, they're warned before they can stop it"
    with scenarios, test_tabs {
  set_time_limit(2m)
  play(() => {
    ann = owner_of_green(false)
    postpone = "Postpone to Mar 19 – Apr 5, 2027"
    (person, address, opener, button, told) = each(
      (signed_in("admin"), "/experiments/1", "Send back Green button", "Send it back", warning),
      (ann, "/experiments/1", "Withdraw", "Withdraw it", "It comes off the calendar at once"),
      (ann, "/experiments/1", postpone, "Save the change", warning),
      (ann, "/experiments/1/edit", postpone, "Save", warning),
    )
    tab = person.open_tab(address)
    tab.click(opener)
    if button == "Send it back" { tab.type("What should ann change?", "Not yet.") }

    // The page may have heard of the new day, or not, or in everything but its clashes.
    match each("heard", "offline", "slow") {
      "offline" => tab.set_network(:offline)
      "slow" => tab.set_network(:late_reply(20s), only: "clashes/", optional: true)
      else => {}
    }

    move_clock(24h)
    wait(5s)
    tab.set_network(:ok)
    expect not is_stopped_by(tab, button, ann)
    expect becomes_true(30s, () => tab.has_text(css("body"), "changed"))

    // Now that they've been told, they can go ahead.
    wait(30s)
    if not tab.is_visible(button) { tab.click(opener) }
    expect tab.has_text(css("dialog, .notices"), told)
    expect is_stopped_by(tab, button, ann)
  })
}
