// What becomes of an edit that hasn't been saved, when its owner reloads, or leaves and comes back.
import random { Rng }
import test_tabs { BrowserTab, css }
import server/scenarios
import ../share/audience { Plan, Region }
import ../share/samples { split }
import ./helpers/chance { one_of }
import ./helpers/company { company, company_with_layouts }
import ./helpers/requests { decide, shown }
import ./helpers/screens { type_buckets, typed_buckets }
import ./helpers/users { sign_in_by_form }
import ./main { play }

// With no link to follow, this reloads.
fn leave_and_return(tab: BrowserTab, link: Str?) {
  if link is some(target) {
    tab.click(target)
    tab.back()
  } else {
    tab.reload()
  }
}

test "a cleared control and a new title both come back, in either order" with scenarios, test_tabs {
  play(() => {
    ana = company_with_layouts().ana
    tab = ana.open_tab("/experiments/12/edit")
    is_title_first = each(true, false)
    if is_title_first { tab.type("Title", "Grid alone") }
    tab.type("First control bucket", "")
    tab.type("Last control bucket", "")
    if not is_title_first { tab.type("Title", "Grid alone") }

    leave_and_return(tab, each(none, "Calendar"))
    expect tab.value("Title") == "Grid alone" and typed_buckets(tab) == ["0", "9", "", ""]
    tab.click("Save")
    saved = shown(ana, 12)
    expect saved.proposal.title == "Grid alone" and saved.proposal.trial.buckets == split((0, 9))
    expect saved.stage is :scheduled
  })
}

test "a way out that was chosen in the editor comes back" with scenarios, test_tabs {
  play(() => {
    bruno = company_with_layouts().bruno
    tab = bruno.open_tab("/experiments/2/edit")
    tab.click("Narrow to Sul")
    leave_and_return(tab, each(none, "See all that Camila would get"))
    expect tab.is_checked("Sul") and not tab.is_checked("Sudeste")
    tab.click("Save")
    expect shown(bruno, 2).proposal.trial.audience.regions == [:sul]
  })
}

const notice = "You typed this earlier, and it hasn't been saved."

fn has_any_notice(tab: BrowserTab) -> Bool {
  tab.texts(css("form .draft")).join("") != "" or tab.count(css(".toast")) > 0
}

// Goes there by way of the board, and saves nothing.
fn open_editor(tab: BrowserTab, title: Str) {
  tab.click("Experiments")
  tab.click(css(".row-link", text: title))
  tab.click("Edit")
}

test "there's no notice if nothing was changed, or the edit was canceled, discarded or saved"
    with scenarios, test_tabs {
  play(() => {
    tab = company().bruno.open_tab("/experiments/2")
    tab.click("Edit")
    ending = each(none, "Cancel", "Discard", "Save")
    if ending is some(button) {
      tab.click("Narrow to Sul")
      tab.reload()
      expect tab.is_visible(notice)
      tab.click(button)
      if button != "Discard" { tab.click("Edit") }
    }

    leave_and_return(tab, each(none, "Calendar"))
    expect not has_any_notice(tab)
    expect tab.is_checked("Sudeste") == (ending != "Save")
  })
}

test "a new proposal that was canceled doesn't come back" with scenarios, test_tabs {
  play(() => {
    tab = company().ana.open_tab("/propose")
    tab.type("Title", "Cards")
    tab.click("Cancel")
    expect tab.address() == "/"
    tab.click("Propose an experiment")
    expect tab.value("Title") == "" and not has_any_notice(tab)
    expect (tab.value("First day"), tab.value("Last day")) == ("2027-03-08", "2027-03-21")
  })
}

test "a new proposal isn't shown to the next person who signs in on that tab"
    with scenarios, test_tabs {
  play(() => {
    tab = company().ana.open_tab("/propose")
    tab.type("Title", "Cards")
    tab.click("Sign out")
    sign_in_by_form(tab, "bruno", "a-password")
    tab.click("Propose an experiment")
    expect tab.value("Title") == "" and not has_any_notice(tab)
  })
}

test "each experiment's editor has its own unsaved edit" with scenarios, test_tabs {
  play(() => {
    tab = company().ana.open_tab("/")
    open_editor(tab, "Two-step welcome")
    tab.type("Title", "Two steps")
    open_editor(tab, "Green button")
    expect tab.value("Title") == "Green button"
    tab.type("Title", "Verde")

    open_editor(tab, "Two-step welcome")
    expect tab.value("Title") == "Two steps"
    open_editor(tab, "Green button")
    expect tab.value("Title") == "Verde"
  })
}

test "an edit comes back beside what was saved meanwhile, and doesn't undo that"
    with scenarios, test_tabs {
  play(() => {
    bruno = company().bruno
    tab = bruno.open_tab("/experiments/2")
    tab.click("Edit")
    tab.click("Narrow to Sul")
    tab.back()
    tab.click("Narrow to Premium")
    tab.click("Save the change")
    tab.click("Edit")
    expect tab.is_visible(notice)
    tab.click("Save")
    audience = shown(bruno, 2).proposal.trial.audience
    expect audience.plans == [:premium] and audience.regions == [:sul]
  })
}

test "an edit that can't come back, since its experiment is over, is shown as not saved"
    with scenarios, test_tabs {
  play(() => {
    ana = company().ana
    tab = ana.open_tab("/experiments/1/edit")
    is_typed = each(true, false)
    if is_typed { tab.type("Title", "Verde") } else { tab.click("Plus") }
    tab.click("Calendar")
    decide(ana, 1, :withdraw)
    tab.back()
    if each(true, false) { tab.reload() }
    expect tab.is_visible("This experiment has been withdrawn.") and tab.is_visible(notice)
    expect tab.screen().contains("Verde") == is_typed
  })
}

test "if the device can't keep an edit, its owner is told before a reload loses it"
    with scenarios, test_tabs {
  play(() => {
    tab = company().bruno.open_tab("/experiments/2/edit")
    tab.set_storage_full(true)
    tab.click("Narrow to Sul")
    expect tab.has_text(css("body"), "This device can't store all of your changes")
    tab.reload()
    expect tab.browser_messages() == ["Leave site?"]
  })
}

// ## Any edit at all

// Each field, with something that fits in it.
const entries: List<(Text, Text)> = [
  ("Title", "Grid alone"),
  ("Setting", "home.cards"),
  ("Trial value", "cards"),
  ("First day", "2027-03-09"),
  ("Last day", "2027-04-30"),
  ("Youngest account, in days", "60"),
  ("Oldest account, in days", "400"),
  ("First trial bucket", "5"),
  ("Last trial bucket", "7"),
  ("First control bucket", "15"),
  ("Last control bucket", "17"),
  ("Hypothesis (optional)", "It's tidier."),
]

fn boxes() -> List<Text> {
  Plan.all.map(it => Text(it.label)) + Region.all.map(it => Text(it.label))
}

fn contents(tab: BrowserTab) -> List<Text> {
  entries.map(it => tab.value(it.0)) + boxes().filter(it => tab.is_checked(it))
}

// Changes the form by any of the means that it has, and now and then so that it can't be saved.
fn change(edit rng: Rng, tab: BrowserTab) {
  (label, fitting) = one_of(edit rng, entries)
  ways_out = tab.texts(css(".ways-out b"))
  match rng.below(12) {
    0..=3 if not ways_out.is_empty() => tab.click(one_of(edit rng, ways_out))
    4 | 5 => tab.click(one_of(edit rng, boxes()))
    6 => type_buckets(tab, ["0", "9", "", ""])
    7 => type_buckets(tab, ["20", "29", "30", "39"])
    8 => {
      tab.type("Setting", "o")
      tab.click(css("[role=option]", text: one_of(edit rng, tab.texts(css("[role=option]")))))
    }
    9 => tab.type(label, if label.ends_with(" day") or rng.chance(0.5) { "" } else { " Um? " })
    else => tab.type(label, fitting)
  }

  tab.press("escape")  // The setting's suggestions would cover the next field.
}

fn interrupt(edit rng: Rng, tab: BrowserTab) {
  match rng.below(4) {
    0 => tab.reload()
    1 => leave_and_return(tab, "Calendar")
    2 => {
      tab.click("Calendar")
      tab.reload()
      tab.back()
    }
    else => {
      tab.back()
      tab.forward()
    }
  }
}

test "whatever is changed in a proposal's form, Back or a reload leaves it as it was"
    with scenarios, test_tabs {
  set_time_limit(2m)
  play(() => {
    team = company_with_layouts()
    (owner, address, save) = each(
      (team.ana, "/experiments/12/edit", "Save"),
      (team.bruno, "/experiments/2/edit", "Save"),
      (team.carla, "/propose?after=3", "Send for review"),
    )
    var rng = random.new(each(0..10))
    tab = owner.open_tab("/")
    tab.visit(address)
    for _ in 0..3 {
      for _ in 0..=rng.below(2) { change(edit rng, tab) }

      // The clash check shows whether the control is switched on, which its fields don't.
      (fields, check) = (contents(tab), tab.texts(css(".preview")))
      interrupt(edit rng, tab)
      expect contents(tab) == fields
      expect tab.texts(css(".preview")) == check
    }

    // If it can be saved, it's saved as it's shown.
    typed = contents(tab)
    tab.click(save)
    if tab.address() != address { tab.click("Edit") }
    expect contents(tab) == typed
  })
}
