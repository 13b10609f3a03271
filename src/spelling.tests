// Which settings are suggested, and which get a warning about their spelling.
import test_tabs { BrowserTab, css }
import server/scenarios
import ../share/proposal { Proposal }
import ../share/samples { orange_button }
import ./experiments
import ./helpers/company { company_with_layouts }
import ./helpers/requests { decide }
import ./main { play }

fn on_setting(key: Str) -> Proposal {
  var proposal = orange_button()
  proposal.trial.setting = key
  proposal
}

fn suggestions(tab: BrowserTab, typed: Str) -> List<Text> {
  tab.type("Setting", typed)
  tab.texts(css("[role=option]"))
}

fn is_warned_of(tab: BrowserTab, key: Str) -> Bool {
  tab.type("Trial value", "orange")
  tab.type("Setting", key)
  tab.has_text(css(".notices"), "Check its spelling")
}

test "a misspelling that was withdrawn isn't suggested, and is pointed out again"
    with scenarios, test_tabs {
  play(() => {
    team = company_with_layouts()
    slip = team.ana.send(Server.experiments.propose(on_setting("checkout.buton_color")))
    decide(team.ana, slip, :withdraw)

    tab = team.bruno.open_tab("/propose")
    expect suggestions(tab, "checkout.but") == ["checkout.button_color"]
    expect is_warned_of(tab, "checkout.buton_color")
    tab.type("Title", "Second slip")
    tab.click("Send for review")
    expect tab.has_text(css("main"), "Check its spelling")

    (queue, card) = (team.eva.open_tab("/review"), css(".case", showing: "Second slip"))
    expect queue.has_text(card, "check its spelling") and not queue.has_text(card, "No clashes")
  })
}

test "the form, the experiment's screen and the queue each warn in their own words"
    with scenarios, test_tabs {
  play(() => {
    team = company_with_layouts()
    number = team.ana.send(Server.experiments.propose(on_setting("cart.color")))
    expect team.ana.open_tab("/experiments/{number}/edit").is_visible(
      "No other experiment uses cart.color, not counting withdrawn ones. Check its spelling, since a slip would hide clashes."
    )
    screen = team.ana.open_tab("/experiments/{number}")
    expect screen.is_visible(
      "None, but no other experiment uses cart.color, not counting withdrawn ones. Check its spelling, since a slip would hide clashes."
    )
    expect screen.has_text(css("hgroup"), "#14 · Ana Souza")
    expect team.eva.open_tab("/review").is_visible(
      "No other experiment uses this setting, not counting withdrawn ones, so check its spelling."
    )
  })
}

test "a setting is in use while any experiment on it hasn't been withdrawn"
    with scenarios, test_tabs {
  play(() => {
    team = company_with_layouts()
    tab = team.bruno.open_tab("/propose")
    expect not is_warned_of(tab, "onboarding.steps") and not is_warned_of(tab, "home.banner")

    // That leaves only one that has finished on the first setting, and none on the second.
    for (owner, number) in [(team.carla, 7), (team.ana, 8), (team.ana, 9)] {
      decide(owner, number, :withdraw)
    }

    tab.reload()
    expect suggestions(tab, "home") == ["home.layout", "home.theme"]
    expect is_warned_of(tab, "home.banner") and not is_warned_of(tab, "onboarding.steps")
  })
}
