// The buckets in a proposal's form, and in a request that skips the form.
import test_tabs { BrowserTab, css }
import server/scenarios
import ../share/samples { split }
import ./board
import ./helpers/company { company, company_with_layouts }
import ./helpers/requests { shown }
import ./helpers/screens { type_buckets, typed_buckets }
import ./helpers/users { invited }
import ./main { play }

fn name_it(tab: BrowserTab) {
  tab.type("Title", "Cards")
  tab.type("Setting", "home.layout")
  tab.type("Trial value", "cards")
}

test "a proposal starts at trial 0–99 and no control, and a follow-up at its original's"
    with scenarios, test_tabs {
  play(() => {
    tab = company_with_layouts().ana.open_tab("/propose")
    expect typed_buckets(tab) == ["0", "99", "", ""]
    tab.visit("/experiments/12")
    tab.click("Follow up")
    expect typed_buckets(tab) == ["0", "9", "10", "19"]
    tab.click("Send for review")
    expect tab.address() == "/experiments/14"
    expect tab.is_visible("Trial 0–9 (10%) · Control 10–19 (10%)")
  })
}

test "a range that makes no sense is refused at its field, and nothing is saved"
    with scenarios, test_tabs {
  play(() => {
    ann = invited("ann")
    tab = ann.open_tab("/propose")
    name_it(tab)
    (ends, field, message) = each(
      (["0", "100", "", ""], "Last trial bucket", "Enter a bucket from 0 to 99."),
      (["5", "9", "-1", "4"], "First control bucket", "Enter a bucket from 0 to 99."),
      (["20", "10", "", ""], "Last trial bucket", "The last bucket can't be below the first."),
      (["0", "9", "30", "20"], "Last control bucket", "The last bucket can't be below the first."),
      (
        ["0", "10", "10", "19"],
        "Last control bucket",
        "The control can't share a bucket with the trial.",
      ),
      (["0", "9", "10", ""], "Last control bucket", "This is required."),
      (["0", "9", "", "19"], "First control bucket", "This is required."),
      (["0", "", "", ""], "Last trial bucket", "This is required."),
    )
    type_buckets(tab, ends)
    tab.click("Send for review")
    expect tab.texts(css(".field-error")) == [message]
    expect tab.texts(css(".fields"))[0].contains("{field} {message}")
    expect ann.send(Server.board.overview(:current)).listings == []

    type_buckets(tab, ["99", "99", "0", "0"])
    tab.click("Send for review")
    expect tab.is_visible("Trial 99–99 (1%) · Control 0–0 (1%)")
  })
}

test "clearing both ends drops the control, and keeps the approval" with scenarios, test_tabs {
  play(() => {
    ana = company_with_layouts().ana
    tab = ana.open_tab("/experiments/12/edit")
    type_buckets(tab, ["0", "9", "", ""])
    expect tab.has_text(css(".notices"), "It keeps its approval")
    tab.click("Save")
    expect shown(ana, 12).proposal.trial.buckets == split((0, 9))
    expect shown(ana, 12).stage is :scheduled
  })
}

test "a draft's control is as it was left after a reload" with scenarios, test_tabs {
  play(() => {
    ana = company_with_layouts().ana
    tab = ana.open_tab(each("/propose", "/propose?after=12"))
    name_it(tab)
    type_buckets(tab, ["0", "9", "30", "39"])
    is_dropped = each(true, false)
    if is_dropped { type_buckets(tab, ["0", "9", "", ""]) }
    tab.reload()
    tab.click("Send for review")
    expect shown(ana, 14).proposal.trial.buckets
      == if is_dropped { split((0, 9)) } else { split((0, 9), control: (30, 39)) }
  })
}

test "a running experiment can give up buckets, but can't gain a control"
    with scenarios, test_tabs {
  play(() => {
    carla = company().carla
    tab = carla.open_tab("/experiments/4/edit")
    tab.type("Last trial bucket", "49")
    expect tab.count(css(".notices .warning, .notices .danger")) == 0
    tab.click("Save")
    expect tab.texts(css("hgroup .stage")) == ["Running"]

    tab.click("Edit")
    type_buckets(tab, ["0", "49", "50", "99"])
    tab.click("Save")
    expect tab.has_text(css(".field-error"), "Or propose a follow-up")
    expect shown(carla, 4).proposal.trial.buckets == split((0, 49))
    expect shown(carla, 4).stage is :running
  })
}

// `more` has any other fields of the trial.
fn request(more: Str) -> Text {
  audience = `{"plans": ["free"], "regions": ["sul"], "ages": {"youngest": 0}}`
  period = `{"first_day": "2027-03-08", "last_day": "2027-03-14"}`
  trial =
    `{"setting": "a", "value": "b", "audience": ` + audience + `, "period": ` + period + more + "}"
  `{"proposal": {"title": "A", "hypothesis": "", "trial": ` + trial + "}}"
}

test "the server refuses such ranges too, and takes no buckets for trial 0–99" with scenarios {
  play(() => {
    ann = invited("ann")
    for buckets in [
      `{"trial": {"first": 0, "last": 100}}`,
      `{"trial": {"first": 20, "last": 10}}`,
      `{"trial": {"first": 0, "last": 10}, "control": {"first": 10, "last": 19}}`,
      `{"trial": {"first": 0, "last": 9}, "control": {"first": 10}}`,
    ] {
      reply = ann.post("/_calls/experiments/propose", request(`, "buckets": ` + buckets))
      expect reply.status() == 400 and reply.text_at("field").contains("trial.buckets")
    }

    expect ann.post("/_calls/experiments/propose", request("")).status() == 200
    expect shown(ann, 1).proposal.trial.buckets == split((0, 99))
  })
}
