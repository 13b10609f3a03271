import test_tabs { css }
import server/scenarios
import ./company { company }
import ./main { play }

test "an example customer can be looked up, and gets only the approved value"
    with scenarios, test_tabs {
  play(() => {
    tab = company().bruno.open_tab("/experiments/2")
    tab.click("See all that Luana would get")
    expect tab.address() == "/customer?plan=plus&region=sudeste&age=60&day=2027-03-15"
    expect tab.texts(css(".served h3"))
      == ["checkout.button_color", "checkout.default_payment", "home.theme"]
    expect tab.texts(css(".gets")) == ["green", "pix", "The usual value"]
    expect tab.has_text(css(".served"), "Orange button would give orange")

    tab.type("Account age, in days", "91")
    expect tab.texts(css(".gets")) == ["The usual value", "pix", "The usual value"]
    tab.type("Day", "2027-04-01")
    expect tab.is_visible("No experiment reaches this customer, so they get the usual app.")
  })
}

test "a lookup starts on today, and has no answer for the past" with scenarios, test_tabs {
  play(() => {
    tab = company().ana.open_tab("/customer")
    expect tab.value("Day") == "2027-03-05"
      and tab.texts(css(".gets")) == ["pix", "The usual value"]
    tab.type("Day", "2027-03-04")
    expect tab.count(css(".gets")) == 0
      and tab.has_text(css("main"), "Choose today or a later day.")
  })
}
