import test_tabs { BrowserTab, css, role }
import server/scenarios { becomes_true }
import ../share/audience { AgeRange }
import ../share/period { Period }
import ../share/samples { during, green_button, march, orange_button, split }
import ./experiments
import ./helpers/company { carlas_layout, company, layout }
import ./helpers/requests { approved, version }
import ./helpers/screens { caught_buckets }
import ./helpers/users { invited }
import ./main { play }
import ./reviews

test "each clash has an example who fits both audiences, and says who else is caught"
    with scenarios, test_tabs {
  play(() => {
    tab = company().eva.open_tab("/experiments/2")
    expect tab.texts(css(".clash h3"))
      == ["Blocked by Green button", "Blocked by Purple for veterans"]
    expect tab.texts(css(".example p")) == [
      "Luana lives in Belo Horizonte (Sudeste), is on the Plus plan, and is in bucket 0. Their account dates from Jan 14, 2027, so on Mar 15, 2027 it's 60 days old, and they'd get both:",
      "Camila lives in Porto Alegre (Sul), is on the Premium plan, and is in bucket 0. Their account dates from Sep 17, 2025, so on Mar 18, 2027 it's 547 days old, and they'd get both:",
    ]
    expect tab.texts(css(".both-values li")) == [
      "orange from Orange button", "green from Green button",
      "orange from Orange button", "purple from Purple for veterans",
    ]
    expect tab.texts(css(".caught")) == [
      "Everyone caught: Plus · Sudeste · Accounts 30 to 90 days old · Buckets 0–99 · Mar 15 – Mar 21, 2027",
      "Everyone caught: Premium · Sul · Accounts 365 days or older · Buckets 0–99 · Mar 18 – Mar 28, 2027",
    ]
    expect tab.is_disabled("Approve Orange button")
  })
}

fn overlap_style(tab: BrowserTab, bars: Str, side: Str) -> Text? {
  tab.attribute(css(".bars[aria-label={bars}] .track:first-of-type .{side}"), "style")
}

test "the picture marks the plans, regions, days and ages that are shared"
    with scenarios, test_tabs {
  play(() => {
    // Guided tour is Mar 10 to 24 for ages 0 to 14, and its rival is Mar 22 to Apr 4 for ages 0
    // to 3.
    tab = company().eva.open_tab("/experiments/7")
    expect tab.count(css(".cell.both")) == 2 and tab.count(css(".cell.mine")) == 8
    expect tab.is_visible(role(:img, each("Free in Norte: Both", "Plus in Sul: Only this one")))
    expect overlap_style(tab, "Days", "mine") == "left: 0%; width: 57.7%;"
    expect overlap_style(tab, "Days", "both") == "left: 46.2%; width: 11.5%;"
    expect overlap_style(tab, "Ages", "both") == "left: 0%; width: 26.7%;"
  })
}

test "the picture marks what only the rival has, and an age range with no end"
    with scenarios, test_tabs {
  play(() => {
    // Purple is for 365 days or older, and Orange for 30 or older, so the axis is from 30 to 548.
    tab = company().eva.open_tab("/experiments/3")
    expect tab.count(css(".cell.theirs")) == 3 and tab.count(css(".cell.neither")) == 15
    expect overlap_style(tab, "Ages", "both") == "left: 64.5%; width: 35.5%;"
  })
}

test "an example can be someone who signs up that day" with scenarios, test_tabs {
  play(() => {
    tab = company().ana.open_tab("/experiments/8/edit")
    tab.type("Oldest account, in days", "0")
    expect tab.has_text(
      css(".example p"),
      "They sign up on Mar 22, 2027, and that day they'd get both:",
    )
  })
}

test "a clash has an example even on the last day that there is, between the oldest accounts"
    with scenarios, test_tabs {
  play(() => {
    ann = invited("ann")
    last_day = Date { year: 9999, month: 12, day: 31 }
    var green = during(green_button(), Period { first_day: march(2), last_day })
    orange = during(orange_button(), Period { first_day: last_day, last_day })
    green.trial.audience.ages = AgeRange { youngest: 36_500, oldest: none }
    _ = approved(ann, green)
    _ = ann.send(Server.experiments.propose(orange))

    tab = ann.open_tab("/experiments/2")
    expect tab.texts(css(".clash h3")) == ["Blocked by Green button"]
    expect tab.has_text(css(".example p"), "so on Dec 31, 9999 it's 36,682 days old")
    tab.click(css(".look-up"))
    expect tab.texts(css(".gets")) == ["green"]
  })
}

test "a clash between proposals only blocks one once the other is approved"
    with scenarios, test_tabs {
  play(() => {
    team = company()
    (tour, welcome) = (team.eva.open_tab("/experiments/7"), team.eva.open_tab("/experiments/8"))
    expect tour.texts(css(".clash h3")) == ["Clashes with Two-step welcome"]
    welcome.click("Approve Two-step welcome")
    expect becomes_true(15s, () => tour.texts(css(".clash h3")) == ["Blocked by Two-step welcome"])
    expect tour.is_disabled("Approve Guided tour")
    expect team.eva.send(Server.reviews.approve(version(7))) fails _
  })
}

test "a withdrawn experiment clashes with nothing" with scenarios {
  play(() => { expect company().ana.send(Server.clashes.of(11)) is none })
}

// ## Buckets

test "a control group blocks any value, even its own experiment's or the word usual"
    with scenarios, test_tabs {
  play(() => {
    (value, with_grid, bucket, from_grid) = each(
      ("grid", "Buckets 10–14", 10, "the usual value from the control group of Grid"),
      ("usual", "Buckets 5–14", 5, "grid from Grid"),
    )
    tab = carlas_layout(value, split((5, 14)))
    expect tab.texts(css(".clash h3")) == ["Blocked by Grid", "Blocked by List"]
    expect caught_buckets(tab) == [with_grid, "Buckets 10–14"]
    expect tab.texts(css(".example p"))[0].contains("is in bucket {bucket}.")
    expect tab.texts(css(".both-values li")) == [
      "{value} from Third",
      from_grid,
      "{value} from Third",
      "the usual value from the control group of List",
    ]

    tab.click(css(".clash:first-of-type .look-up"))
    expect tab.value("Bucket") == "{bucket}"
  })
}

test "one card has each stretch that's caught, and an example in the lowest"
    with scenarios, test_tabs {
  play(() => {
    tab = carlas_layout("wide", split((10, 39), control: (0, 4)))
    expect tab.texts(css(".clash h3")) == ["Blocked by Grid", "Blocked by List"]
    expect caught_buckets(tab) == ["Buckets 0–4 and 10–19", "Buckets 10–29"]
    expect tab.texts(css(".example p"))[0].contains("is in bucket 0.")
    expect tab.texts(css(".both-values li"))[..2]
      == ["the usual value from the control group of Third", "grid from Grid"]
  })
}

test "a card can have three stretches, and a control only warns until it's approved"
    with scenarios, test_tabs {
  play(() => {
    ann = invited("ann")
    _ = ann.send(Server.experiments.propose(layout("A", "a", split((10, 30), control: (0, 5)))))
    _ = ann.send(Server.experiments.propose(layout("B", "b", split((5, 15), control: (20, 99)))))
    tab = ann.open_tab("/experiments/1")
    expect tab.texts(css(".clash h3")) == ["Clashes with B"]
    expect caught_buckets(tab) == ["Buckets 5, 10–15 and 20–30"]
  })
}

test "the picture tells trial from control, and each bar names its experiment"
    with scenarios, test_tabs {
  play(() => {
    tab = carlas_layout("wide", split((10, 39), control: (0, 4)))
    expect tab.texts(css(".clash:first-of-type .caption")) == [
      "Third: Mar 8 – Mar 14, 2027",
      "Grid: Mar 8 – Mar 14, 2027",
      "Third: Accounts of any age",
      "Grid: Accounts of any age",
      "Third: Trial 10–39 (30%) · Control 0–4 (5%)",
      "Grid: Trial 0–9 (10%) · Control 10–19 (10%)",
    ]
    for (bar, left, width) in [
      (".mine.trial", 10, 30), (".mine.control", 0, 5),
      (".theirs.trial", 0, 10), (".theirs.control", 10, 10),
      (".mine + .both", 0, 5), (".mine ~ .both:last-child", 10, 10),
    ] {
      expect tab.attribute(css(".clash:first-of-type .buckets {bar}"), "style")
        == "left: {left}%; width: {width}%;"
    }
  })
}
