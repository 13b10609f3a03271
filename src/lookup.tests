import test_tabs { BrowserTab, css }
import server/scenarios { wait }
import ../share/samples { split }
import ./experiments
import ./helpers/company { company, company_with_layouts, layout }
import ./main { play }

test "an example customer can be looked up, and gets only the approved value"
    with scenarios, test_tabs {
  play(() => {
    tab = company().bruno.open_tab("/experiments/2")
    tab.click("See all that Luana would get")
    expect tab.address() == "/customer?plan=plus&region=sudeste&age=60&bucket=0&day=2027-03-15"
    expect tab.texts(css(".served h3"))
      == ["checkout.button_color", "checkout.default_payment", "home.theme"]
    expect tab.texts(css(".gets")) == ["green", "pix", "The usual value"]
    expect tab.has_text(css(".served"), "Orange button would give orange")

    tab.type("Account age, in days", "91")
    expect tab.texts(css(".gets")) == ["The usual value", "pix", "The usual value"]
    tab.type("Day", "2027-04-01")
    expect tab.is_visible("No experiment reaches this customer, so they get the usual app.")
  })
}

test "a lookup starts on today, and has no answer for the past" with scenarios, test_tabs {
  play(() => {
    tab = company().ana.open_tab("/customer")
    expect tab.value("Day") == "2027-03-05"
      and tab.texts(css(".gets")) == ["pix", "The usual value"]
    tab.type("Day", "2027-03-04")
    expect tab.count(css(".gets")) == 0
      and tab.has_text(css("main"), "Choose today or a later day.")
  })
}

test "an answer says whom it's about, even while the next one is on its way"
    with scenarios, test_tabs {
  play(() => {
    tab = company().ana.open_tab("/customer?plan=free&region=sudeste&age=3&day=2027-03-10")
    tab.set_network(:offline)
    (field, typed) = each(("Plan", "Premium"), ("Region", "Sul"), ("Account age, in days", "400"))
    tab.type(field, typed)
    wait(2s)
    expect tab.texts(css("main h2")) == [
      "On Wednesday, March 10, 2027, for a Free account in the Sudeste that's 3 days old, in bucket 0",
    ]
    expect tab.texts(css(".gets")).first() == "green"
  })
}

fn layout_card(tab: BrowserTab) -> List<Text> {
  tab.texts(css(".served > li")).filter(it => it.starts_with("home.layout"))
}

test "a bucket gets a trial's value, or the usual one in a control group"
    with scenarios, test_tabs {
  play(() => {
    tab = company_with_layouts().ana.open_tab("/customer?day=2027-03-08")
    expect tab.value("Bucket") == "0"
    held = "has them in its control group Approved"
    for (bucket, card) in [
      (9, Text("home.layout grid Grid Approved")),
      (10, "home.layout The usual value Grid {held} List {held}"),
      (19, "home.layout The usual value Grid {held} List {held}"),
      (20, "home.layout list List Approved"),
    ] {
      tab.type("Bucket", "{bucket}")
      expect layout_card(tab) == [card]
    }

    tab.type("Bucket", "30")
    expect layout_card(tab) == []
  })
}

test "a proposal's control group promises nothing yet, and its trial breaks no promise"
    with scenarios, test_tabs {
  play(() => {
    carla = company_with_layouts().carla
    _ = carla.send(
      Server.experiments.propose(layout("Wide", "wide", split((10, 39), control: (0, 4))))
    )
    tab = carla.open_tab("/customer?day=2027-03-08")
    in_bucket_0: Text =
      "home.layout grid Grid Approved Wide would have them in its control group In review"
    expect layout_card(tab) == [in_bucket_0]

    // The groups go by the bucket that was answered, and not by what's been typed since.
    tab.set_network(:offline)
    tab.type("Bucket", "10")
    expect layout_card(tab) == [in_bucket_0] and tab.has_text(css("main h2"), "in bucket 0")
    tab.set_network(:ok)
    wait(10s)
    expect layout_card(tab)[0].starts_with("home.layout The usual value")
    expect layout_card(tab)[0].ends_with("Wide would give wide In review")
  })
}

test "a lookup for a bucket that doesn't exist is refused" with scenarios, test_tabs {
  play(() => {
    ana = company().ana
    tab = ana.open_tab("/customer?bucket=100")
    expect tab.is_visible("Enter a bucket from 0 to 99.") and tab.count(css(".gets")) == 0
    for typed in ["100", "-1", "ten", ""] {
      tab.type("Bucket", "99")
      expect tab.texts(css(".gets")) == ["pix", "The usual value"]
      tab.type("Bucket", typed)
      expect tab.is_visible("Enter a bucket from 0 to 99.") and tab.count(css(".gets")) == 0
    }

    asked = `{"customer": {"plan": "free", "region": "sul", "account_age": 0, "bucket": 100}}`
    reply = ana.post("/_calls/lookup/for_customer", asked)
    expect reply.status() == 400 and reply.contains("Enter a bucket from 0 to 99.")
  })
}
