import test_tabs { css }
import server/scenarios { wait }
import ./company { company }
import ./main { play }

test "an example customer can be looked up, and gets only the approved value"
    with scenarios, test_tabs {
  play(() => {
    tab = company().bruno.open_tab("/experiments/2")
    tab.click("See all that Luana would get")
    expect tab.address() == "/customer?plan=plus&region=sudeste&age=60&day=2027-03-15"
    expect tab.texts(css(".served h3"))
      == ["checkout.button_color", "checkout.default_payment", "home.theme"]
    expect tab.texts(css(".gets")) == ["green", "pix", "The usual value"]
    expect tab.has_text(css(".served"), "Orange button would give orange")

    tab.type("Account age, in days", "91")
    expect tab.texts(css(".gets")) == ["The usual value", "pix", "The usual value"]
    tab.type("Day", "2027-04-01")
    expect tab.is_visible("No experiment reaches this customer, so they get the usual app.")
  })
}

test "a lookup starts on today, and has no answer for the past" with scenarios, test_tabs {
  play(() => {
    tab = company().ana.open_tab("/customer")
    expect tab.value("Day") == "2027-03-05"
      and tab.texts(css(".gets")) == ["pix", "The usual value"]
    tab.type("Day", "2027-03-04")
    expect tab.count(css(".gets")) == 0
      and tab.has_text(css("main"), "Choose today or a later day.")
  })
}

test "an answer says whom it's about, even while the next one is on its way"
    with scenarios, test_tabs {
  play(() => {
    tab = company().ana.open_tab("/customer?plan=free&region=sudeste&age=3&day=2027-03-10")
    tab.set_network(:offline)
    (field, typed) = each(("Plan", "Premium"), ("Region", "Sul"), ("Account age, in days", "400"))
    tab.type(field, typed)
    wait(2s)
    expect tab.texts(css("main h2"))
      == ["On Wednesday, March 10, 2027, for a Free account in the Sudeste that's 3 days old"]
    expect tab.texts(css(".gets")).first() == "green"
  })
}
