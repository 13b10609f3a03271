import test_tabs { BrowserTab, css }
import server/scenarios { anonymous, becomes_true, kill, move_clock, start, wait }
import ../share/samples { days, during, green_button, in_buckets, orange_button, split }
import ./helpers/company { company, company_with_layouts }
import ./helpers/requests { Decision, approved, decide, revise_to, shown, standing, version }
import ./helpers/users { invited, signed_in }
import ./history
import ./main { play }
import ./reviews

test "a proposal is saved once, even if it's sent again after the server is killed" with scenarios {
  play(() => {
    ann = invited("ann")
    same_call = ann.with_header("idempotency-key", "k1")
    expect same_call.send(Server.experiments.propose(green_button())) == 1
    kill()
    start([])
    expect same_call.send(Server.experiments.propose(green_button())) == 1
    expect shown(ann, 1).proposal == green_button()
    expect anonymous().send(Server.experiments.one(1)) fails e and e.kind is :signed_out
  })
}

test "a proposal has to start after today" with scenarios {
  play(() => {
    (ann, green) = (invited("ann"), green_button())
    from_today = during(green, days(1, 9))
    from_tomorrow = during(green, days(2, 9))
    expect ann.send(Server.experiments.propose(from_today)) fails e
      and e.message.contains("after today")
    expect ann.send(Server.experiments.propose(from_tomorrow)) == 1
  })
}

fn with_value(value: Str) -> Proposal {
  var proposal = green_button()
  proposal.trial.value = value
  proposal
}

test "no kind of space can begin or end a value, though any can be inside one" with scenarios {
  play(() => {
    ann = invited("ann")
    number = ann.send(Server.experiments.propose(green_button()))
    for code in 0x80..=0xffff {
      space = "{Char.of(code) else continue}"
      if not space.is_blank() { continue }
      for padded in [space, "{space}green", "green{space}"] {
        expect ann.send(Server.experiments.propose(with_value(padded))) fails e
          and e.field == "trial.value"
        expect revise_to(ann, number, with_value(padded)) fails e and e.field == "trial.value"
      }

      revise_to(ann, number, with_value("R${space}9,90 à vista ❤️"))
    }
  })
}

test "only its owner can edit an experiment, and not even an admin" with scenarios {
  play(() => {
    number = invited("ann").send(Server.experiments.propose(green_button()))
    for other in [invited("bo"), invited("eva", :analyst), signed_in("admin")] {
      expect revise_to(other, number, during(green_button(), days(8, 9))) fails e
        and e.message == "Only its owner can change this experiment."
    }
  })
}

test "narrowing keeps an approval, and widening it back needs a new one" with scenarios {
  play(() => {
    ann = invited("ann")
    number = approved(ann, green_button())
    revise_to(ann, number, Proposal { ..green_button(), title: "Verde" })
    expect shown(ann, number).stage is :scheduled
    revise_to(ann, number, during(green_button(), days(9, 14)))
    expect shown(ann, number).stage is :scheduled
    revise_to(ann, number, green_button())
    expect shown(ann, number).stage is :waiting
  })
}

test "an edit to the buckets keeps an approval unless someone joins a group"
    with scenarios, test_tabs {
  play(() => {
    ana = company_with_layouts().ana
    (buckets, is_kept, told) = each(
      (split((0, 4), control: (10, 19)), true, "Trial 0–4 (5%) · Control 10–19 (10%)"),
      (split((0, 9)), true, "Trial 0–9 (10%) · No control"),
      (split((0, 9), control: (10, 20)), false, "Trial 0–9 (10%) · Control 10–20 (11%)"),
      (split((0, 10), control: (11, 19)), false, "Trial 0–10 (11%) · Control 11–19 (9%)"),
      (split((10, 19), control: (0, 9)), false, "Trial 10–19 (10%) · Control 0–9 (10%)"),
    )
    was = shown(ana, 12).proposal
    now = in_buckets(was, buckets)
    revise_to(ana, 12, now)
    expect shown(ana, 12).stage == if is_kept { :scheduled } else { :waiting }
    expect ana.send(Server.history.of(12))[2].event == :edited(Revision {
      was,
      now,
      effect: if is_kept { :keeps_approval } else { :loses_approval },
    })

    tab = ana.open_tab("/experiments/12")
    expect tab.texts(css(".facts dd")).has(told)
    expect tab.texts(css(".differences li"))
      == ["Buckets: Trial 0–9 (10%) · Control 10–19 (10%) → {told}"]
  })
}

test "an analyst can't approve an edit that they haven't seen" with scenarios {
  play(() => {
    (ann, eva) = (invited("ann"), invited("eva", :analyst))
    number = ann.send(Server.experiments.propose(green_button()))
    seen = version(number, revision: shown(eva, number).revision)
    revise_to(ann, number, during(green_button(), days(2, 31)))
    expect eva.send(Server.reviews.approve(seen)) fails e and e.code == "changed_elsewhere"
    eva.send(Server.reviews.approve(version(number, revision: shown(eva, number).revision)))
  })
}

test "an edit from an old screen doesn't undo a newer one" with scenarios {
  play(() => {
    ann = invited("ann")
    number = ann.send(Server.experiments.propose(green_button()))
    revise_to(ann, number, during(green_button(), days(9, 14)))
    late = Edit.of(green_button(), Proposal { ..green_button(), title: "Verde" })
    expect ann.send(Server.experiments.revise(standing(number, :waiting), late)) fails _
    expect shown(ann, number).proposal == during(green_button(), days(9, 14))
  })
}

test "a running experiment can be cut short, but its past can't be moved" with scenarios {
  play(() => {
    ann = invited("ann")
    number = approved(ann, during(green_button(), days(2, 9)))
    wait(3 * 24h)
    expect revise_to(ann, number, during(green_button(), days(2, 3))) fails e
      and e.message.contains("can't end before today")
    expect revise_to(ann, number, during(green_button(), days(3, 9))) fails e
      and e.message.contains("It has already started")
    expect revise_to(ann, number, during(green_button(), days(2, 10))) fails e
      and e.message.contains("after today")

    revise_to(ann, number, during(green_button(), days(2, 4)))
    expect shown(ann, number).stage is :running
    wait(24h)
    expect shown(ann, number).stage is :finished
    expect revise_to(ann, number, green_button()) fails e and e.message.contains("has finished")
  })
}

// ## Through the page

test "an owner sees clashes come and go as they type, and sends a proposal"
    with scenarios, test_tabs {
  play(() => {
    tab = company().bruno.open_tab("/")
    tab.click("Propose an experiment")
    tab.type("Title", "Card first")
    tab.type("Trial value", "card")
    tab.type("Setting", "checkout.default_pay")
    expect tab.has_text(
      css(".notices"),
      "No other experiment uses checkout.default_pay, not counting withdrawn ones.",
    )
    tab.click(css("[role=option]", text: "checkout.default_payment"))
    expect tab.texts(css(".clash h3")) == ["Blocked by Pix first"]

    tab.type("Last day", "2027-04-10")
    tab.type("First day", "2027-04-01")
    expect tab.texts(css(".clash h3")) == ["Clashes with Boleto for firms"]
    tab.click("Business")
    tab.type("Oldest account, in days", "30")
    expect tab.is_visible("No clashes. Nobody would get two values.")

    tab.click("Send for review")
    expect tab.address() == "/experiments/12"
    expect tab.texts(css(".facts dd")) == [
      "checkout.default_payment", "card", "Free, Plus, Premium", "All of Brazil",
      "Accounts 0 to 30 days old", "Trial 0–99 (100%) · No control",
      "Apr 1 – Apr 10, 2027 (10 days)",
    ]
  })
}

test "each mistake in a proposal is explained, and what was typed stays" with scenarios, test_tabs {
  play(() => {
    tab = company().ana.open_tab("/experiments/8/edit")
    (field, typed, message) = each(
      ("Title", " ", "Enter a title"),
      ("Setting", "Onboarding Steps", "Use up to 60 lowercase letters"),
      ("Trial value", "2 ", "with no space at either end"),
      ("Trial value", "2\u{a0}", "with no space at either end"),
      ("First day", "2027-03-05", "Choose a first day after today"),
      ("Last day", "2027-03-21", "The last day can't be before the first."),
      ("Youngest account, in days", "4", "The oldest account can't be younger than the youngest."),
      ("Oldest account, in days", "-1", "Enter a number of days from 0 to 36,500."),
    )
    tab.type(field, typed)
    tab.click("Save")
    expect tab.has_text(css(".field-error, .form-error"), message) and tab.value(field) == typed
    expect tab.address() == "/experiments/8/edit"
  })
}

test "a proposal needs a plan" with scenarios, test_tabs {
  play(() => {
    tab = company().ana.open_tab("/experiments/8/edit")
    tab.click("Free")
    tab.click("Save")
    expect tab.has_text(css(".field-error, .form-error"), "Choose at least one plan.")
  })
}

test "the editor says whether an approval would be kept, and Save does as it said"
    with scenarios, test_tabs {
  play(() => {
    tab = company().ana.open_tab("/experiments/1")
    tab.click("Edit")
    tab.click("Plus")
    expect tab.has_text(css(".notices"), "It keeps its approval")
    tab.click("Save")
    expect tab.texts(css("hgroup .stage")) == ["Approved"]

    tab.click("Edit")
    tab.type("Oldest account, in days", "")
    expect tab.has_text(css(".notices"), "Saving takes it off the calendar")
    tab.click("Save")
    expect tab.texts(css("hgroup .stage")) == ["In review"]
  })
}

test "while the server is down, the editor doesn't say that a widening keeps its approval"
    with scenarios, test_tabs {
  play(() => {
    tab = company().ana.open_tab("/experiments/1/edit")
    kill()
    tab.click("Premium")
    wait(2m)
    expect not tab.has_text(css(".preview"), "It keeps its approval")
    expect tab.has_text(css(".preview"), "This hasn't been checked yet.")
  })
}

fn findings(tab: BrowserTab) -> List<Text> {
  tab.texts(css(".preview .notices p, .preview .ways-out li, .preview .clash"))
}

test "whatever delays the clash check, it shows nothing that's untrue of what's in the form"
    with scenarios, test_tabs {
  set_time_limit(2m)
  play(() => {
    tab = company().ana.open_tab(each("/experiments/1/edit", "/propose?after=1"))
    delay = each("offline", "down", "slow")
    match delay {
      "offline" => tab.set_network(:offline)
      "down" => kill()
      else => tab.set_network(:late_reply(20s), only: "clashes/preview")
    }

    (field, typed) = each(
      ("Trial value", "orange"),
      ("Setting", "checkout.default_payment"),
      ("First day", "2027-03-05"),
    )
    tab.type(field, typed)
    wait(2s)
    meanwhile = findings(tab)

    tab.set_network(:ok)
    if delay == "down" { start([]) }
    wait(1m)
    answered = findings(tab)
    expect not answered.is_empty() and meanwhile.filter(it => not answered.has(it)) == []
  })
}

// Each way that an analyst can move an experiment, with the decision that comes before it, if any.
const moves: List<(Decision?, Decision)> = [
  (none, :approve),
  (none, :send_back("Too broad.")),
  (:approve, :send_back("Too broad.")),
]

test "however an edit is made, it isn't saved over a decision that its owner hasn't seen"
    with scenarios, test_tabs {
  play(() => {
    (ann, eva) = (invited("ann"), invited("eva", :analyst))
    number = ann.send(Server.experiments.propose(green_button()))
    _ = eva.send(Server.experiments.propose(orange_button()))
    (earlier, unseen) = each(moves)
    if earlier is some(decision) { decide(eva, number, decision) }

    (address, save) = each(("/experiments/1", "Save the change"), ("/experiments/1/edit", "Save"))
    way_out = each("Narrow to Free", "Postpone to Mar 29 – Apr 11, 2027")
    tab = ann.open_tab(address)
    tab.click(way_out)

    // The page may have heard of it or not, but either way its owner has already made up their
    // mind.
    tab.set_network(each(:ok, :offline))
    decide(eva, number, unseen)
    wait(5s)
    decided = shown(ann, number)
    tab.set_network(:ok)
    tab.click(save)
    expect shown(ann, number) == decided and tab.has_text(css("body"), "changed")

    // Now that they've been told, they can go ahead.
    wait(5s)
    if tab.count(css("form.proposal")) == 0 { tab.click(way_out) }
    tab.click(save)
    expect shown(ann, number).revision == decided.revision + 1
  })
}

test "what's typed in the editor can still be read if the experiment ends meanwhile"
    with scenarios, test_tabs {
  play(() => {
    ann = invited("ann")
    number = approved(ann, during(green_button(), days(2, 2)))
    tab = ann.open_tab("/experiments/1/edit")
    tab.type("Hypothesis (optional)", "Green says that it's safe to go on.")
    if each(true, false) { decide(ann, number, :withdraw) } else { move_clock(48h) }
    wait(5s)
    expect tab.count(css("form.proposal")) == 0
    expect tab.screen().contains("Green says that it's safe to go on.")
  })
}

test "a follow-up starts the day after its original, for as long" with scenarios, test_tabs {
  play(() => {
    tab = company().ana.open_tab("/experiments/1")
    tab.click("Follow up")
    expect (tab.value("First day"), tab.value("Last day")) == ("2027-03-22", "2027-04-04")
    expect tab.value("Trial value") == "green" and not tab.is_checked("Premium")
  })
}

test "a follow-up to an experiment that has finished starts next Monday" with scenarios, test_tabs {
  play(() => {
    tab = company().ana.open_tab("/experiments/6")
    tab.click("Follow up")
    expect (tab.value("First day"), tab.value("Last day")) == ("2027-03-08", "2027-03-09")
  })
}

test "an experiment that missed its start says who has to choose new dates"
    with scenarios, test_tabs {
  play(() => {
    team = company()
    missed = "Its first day came before it was approved. It can't go ahead until"
    expect team.bruno.open_tab("/experiments/10").is_visible("{missed} you choose new dates.")
    expect team.ana.open_tab("/experiments/10").is_visible("{missed} its owner chooses new dates.")
  })
}

test "someone else's editor doesn't open" with scenarios, test_tabs {
  play(() => {
    tab = company().eva.open_tab("/experiments/1/edit")
    expect tab.is_visible("Only its owner can change this experiment.")
  })
}
