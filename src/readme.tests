// The example in README.md, step by step.
import test_tabs { BrowserTab, css, open_tab }
import server/scenarios { checkpoint, move_clock }
import ./helpers/screens { toasts }
import ./helpers/users { mailed_code, sign_in_by_form }
import ./main { play }

fn begin_proposal(tab: BrowserTab, title: Str, value: Str) {
  tab.click("Experiments")
  tab.click("Propose an experiment")
  tab.type("Title", title)
  tab.type("Setting", "checkout.button_color")
  tab.type("Trial value", value)
}

test "the example in README.md runs as shown, whatever the day" with scenarios, test_tabs {
  play(() => {
    // Each day of a week, and New Year's Eve.
    move_clock(each(0, 1, 2, 3, 4, 5, 6, 305) * 24h)
    (admin, since) = (open_tab("/"), checkpoint())
    sign_in_by_form(admin, "admin", "a-password")
    admin.click("People")
    admin.type("Their name", "Ana")
    admin.type("Their email", "ana@example.com")
    admin.click("Invite")

    ana = open_tab("/reset#{mailed_code("ana", since)}", browser: "private window")
    ana.type("Password", "a-password")
    ana.click("Set password")
    ana.click("Sign in with it")
    sign_in_by_form(ana, "ana", "a-password")

    begin_proposal(ana, "Green button", "green")
    ana.click("Business")
    ana.click("Send for review")
    begin_proposal(ana, "Orange button", "orange")
    ana.click("Send for review")

    expect ana.texts(css(".clash h3")) == ["Clashes with Green button"]
    expect ana.has_text(
      css(".example"),
      "Mariana lives in Manaus (Norte), is on the Free plan, and is in bucket 0.",
    )
    expect ana.texts(css(".both-values li"))
      == ["orange from Orange button", "green from Green button"]

    ana.click("Narrow to Business")
    ana.click("Save the change")
    expect ana.count(css(".clash")) == 0

    admin.click(css("a[href='/review']"))
    admin.click("Approve all 2")
    admin.click("Approve them")
    expect toasts(admin).has("Approved 2 experiments.")
    admin.click("Experiments")
    expect admin.texts(css("tbody .stage")) == ["Approved", "Approved"]
  })
}
