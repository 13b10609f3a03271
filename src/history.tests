import calls { CallError }
import tasks
import test_tabs { css }
import server/scenarios { TestClient, becomes_true, wait }
import ../share/event { Revision }
import ../share/samples { days, during, green_button, orange_button }
import ./access { Action }
import ./experiments
import ./helpers/company { company }
import ./helpers/requests { Decision, approved, decide, revise_to, shown, version }
import ./helpers/users { invited }
import ./main { play }
import ./reviews

test "the history has each step, with who took it" with scenarios {
  play(() => {
    (ann, bo, eva) = (invited("ann"), invited("bo"), invited("eva", :analyst))
    number = ann.send(Server.experiments.propose(green_button()))
    _ = bo.send(Server.experiments.propose(orange_button()))
    decide(eva, number, :send_back("Too broad."))
    bo.send(Server.history.comment(number, "I like it."))
    decide(ann, number, :resubmit)
    decide(eva, number, :approve)
    shorter = during(green_button(), days(20, 21))
    revise_to(ann, number, shorter)
    decide(ann, number, :withdraw)

    happenings = bo.send(Server.history.of(number))
    expect happenings.map(it => it.author) == ["ann", "eva", "bo", "ann", "eva", "ann", "ann"]
    expect happenings.map(it => it.event) == [
      :proposed,
      :sent_back("Too broad."),
      :commented("I like it."),
      :resubmitted,
      :approved,
      :edited(Revision { was: green_button(), now: shorter, effect: :keeps_approval }),
      :withdrawn,
    ]
    expect bo.send(Server.history.comment(3, "Hello?")) fails e and e.kind is :not_found
  })
}

test "withdrawing or sending back an approved experiment makes room for its rival" with scenarios {
  play(() => {
    (ann, bo, eva) = (invited("ann"), invited("bo"), invited("eva", :analyst))
    green = approved(ann, green_button())
    orange = bo.send(Server.experiments.propose(orange_button()))
    if each(true, false) {
      decide(ann, green, :withdraw)
    } else {
      decide(eva, green, :send_back("Too broad."))
    }

    eva.send(Server.reviews.approve(version(orange)))
    expect decide(eva, green, :approve) fails _
  })
}

// The edit is to days that are still ahead, so that nothing but the person or the stage refuses it.
fn attempt(member: TestClient, number: Int, action: Action) fails CallError {
  match action {
    :revise => revise_to(member, number, during(green_button(), days(20, 21)))
    :withdraw => decide(member, number, :withdraw)
    :resubmit => decide(member, number, :resubmit)
    :approve => decide(member, number, :approve)
    :send_back => decide(member, number, :send_back("Too broad."))
  }
}

test "at every stage, each person is offered just what the server then allows" with scenarios {
  play(() => {
    (ann, bo, eva) = (invited("ann", :analyst), invited("bo"), invited("eva", :analyst))
    number = ann.send(Server.experiments.propose(during(green_button(), days(2, 3))))
    match each<Decision?>(none, :withdraw, :approve, :send_back("Too broad.")) {
      none => {}
      some(:withdraw) => decide(ann, number, :withdraw)
      some(review) => decide(eva, number, review)
    }

    wait(each(0h, 24h, 72h))
    action = each(Action.all)
    for member in [bo, eva, ann] {
      is_offered = shown(member, number).allowed.has(action)
      if is_offered {
        attempt(member, number, action)
      } else {
        expect attempt(member, number, action) fails e and e.kind is :forbidden
      }
    }
  })
}

test "someone who has written their fill can still withdraw, and can write again the next day"
    with scenarios {
  set_time_limit(2m)
  play(() => {
    (ann, bo) = (invited("ann"), invited("bo"))
    number = ann.send(Server.experiments.propose(green_button()))
    commenting = Server.history.comment(number, "Again")
    for _ in 2..1_000 { ann.send(commenting) }
    expect tasks.map_index(3, _ => ann.post_call(commenting).status()).sorted() == [200, 403, 403]

    expect ann.send(Server.experiments.propose(orange_button())) fails e
      and e.message.contains("1,000 proposals, edits and comments today")
    expect revise_to(ann, number, during(green_button(), days(20, 21))) fails e
      and e.kind is :forbidden
    expect shown(ann, number).proposal == green_button()
    bo.send(commenting)
    decide(ann, number, :withdraw)
    wait(18h)  // It's just after midnight in Brasília.
    ann.send(commenting)
  })
}

// ## Through the page

test "an experiment's screen has its trial, and what each edit changed" with scenarios, test_tabs {
  play(() => {
    team = company()
    revise_to(team.ana, 1, during(green_button(), days(9, 14)))
    revise_to(team.ana, 1, during(green_button(), days(9, 15)))
    tab = team.bruno.open_tab("/")
    tab.click("Green button")
    expect tab.texts(css(".facts dd")) == [
      "checkout.button_color", "green", "Free, Plus", "Nordeste, Sudeste",
      "Accounts 0 to 90 days old", "Trial 0–99 (100%) · No control",
      "Mar 9 – Mar 15, 2027 (7 days)",
    ]
    expect tab.texts(css(".deed")) == [
      "Ana Souza proposed it",
      "Eva Rocha approved it",
      "Ana Souza edited it, and it kept its approval",
      "Ana Souza edited it, and it lost its approval",
    ]
    expect tab.texts(css(".differences li")) == [
      "Dates: Mar 8 – Mar 21, 2027 → Mar 9 – Mar 14, 2027",
      "Dates: Mar 9 – Mar 14, 2027 → Mar 9 – Mar 15, 2027",
    ]
    expect tab.count(css(".decisions button")) == 0
  })
}

test "an edit of everything lists every difference" with scenarios, test_tabs {
  play(() => {
    ann = invited("ann")
    var other = orange_button()
    other.trial.setting = "cart.button_color"
    revise_to(ann, ann.send(Server.experiments.propose(green_button())), other)
    expect ann.open_tab("/experiments/1").texts(css(".differences li")) == [
      "Title: Green button → Orange button",
      "Setting: checkout.button_color → cart.button_color",
      "Value: green → orange",
      "Plans: Free, Plus → Plus, Premium",
      "Regions: Nordeste, Sudeste → Sudeste, Sul",
      "Ages: Accounts 0 to 90 days old → Accounts 30 days or older",
      "Dates: Mar 8 – Mar 21, 2027 → Mar 15 – Mar 28, 2027",
      "Hypothesis: More people will finish paying. → None",
    ]
  })
}

test "unticking a plan and ticking it again isn't an edit" with scenarios, test_tabs {
  play(() => {
    team = company()
    tab = team.ana.open_tab("/experiments/9/edit")
    tab.click("Plus")
    tab.click("Plus")
    tab.click("Save")
    expect tab.texts(css(".deed")) == ["Ana Souza proposed it", "Eva Rocha sent it back"]
    expect shown(team.ana, 9).stage is :sent_back
  })
}

test "a comment is saved once whatever the network does, and colleagues see it"
    with scenarios, test_tabs {
  play(() => {
    team = company()
    (bruno, ana) = (team.bruno.open_tab("/experiments/1"), team.ana.open_tab("/experiments/1"))
    bruno.type("Your comment", "Could you end on the 14th?")
    bruno.set_network(each(:lost_request(1), :lost_reply(1)))
    bruno.click("Comment")
    wait(45s)
    expect ana.texts(css(".history blockquote")) == ["Could you end on the 14th?"]
    expect bruno.value("Your comment") == ""
  })
}

test "an analyst sends an experiment back, and its owner asks again and then withdraws it"
    with scenarios, test_tabs {
  play(() => {
    team = company()
    (eva, ana) = (team.eva.open_tab("/experiments/1"), team.ana.open_tab("/experiments/1"))
    eva.click("Send back Green button")
    expect eva.is_visible("This takes away its approval, and it comes off the calendar.")
    eva.type("What should Ana Souza change?", " ")
    eva.click("Send it back")
    expect eva.is_visible("Write something, in up to 1,000 characters.")
    eva.type("What should Ana Souza change?", "Wait for the new checkout.")
    eva.click("Send it back")
    expect becomes_true(
      15s,
      () => ana.is_visible("Eva Rocha sent this back: “Wait for the new checkout.”"),
    )

    ana.click("Ask for review again")
    expect shown(team.ana, 1).stage is :waiting
    ana.click("Withdraw")
    ana.click("Withdraw it")
    expect ana.texts(css("hgroup .stage")) == ["Withdrawn"]
  })
}
