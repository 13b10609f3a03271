// What becomes of an edit that hasn't been saved, when its owner reloads, or leaves and comes back.
import test_tabs { BrowserTab }
import server/scenarios
import ../share/samples { split }
import ./bucket_fields { type_buckets, typed_buckets }
import ./company { company_with_layouts }
import ./experiments { shown }
import ./main { play }

// With no link to follow, this reloads.
fn leave_and_return(tab: BrowserTab, link: Str?) {
  if link is some(target) {
    tab.click(target)
    tab.back()
  } else {
    tab.reload()
  }
}

test "a cleared control and a new title both come back, in either order" with scenarios, test_tabs {
  play(() => {
    ana = company_with_layouts().ana
    tab = ana.open_tab("/experiments/12/edit")
    is_title_first = each(true, false)
    if is_title_first { tab.type("Title", "Grid alone") }
    tab.type("First control bucket", "")
    tab.type("Last control bucket", "")
    if not is_title_first { tab.type("Title", "Grid alone") }

    leave_and_return(tab, each(none, "Calendar"))
    expect tab.value("Title") == "Grid alone" and typed_buckets(tab) == ["0", "9", "", ""]
    tab.click("Save")
    saved = shown(ana, 12)
    expect saved.proposal.title == "Grid alone" and saved.proposal.trial.buckets == split((0, 9))
    expect saved.stage is :scheduled
  })
}

test "a way out that was chosen in the editor comes back" with scenarios, test_tabs {
  play(() => {
    bruno = company_with_layouts().bruno
    tab = bruno.open_tab("/experiments/2/edit")
    tab.click("Narrow to Sul")
    leave_and_return(tab, each(none, "See all that Camila would get"))
    expect tab.is_checked("Sul") and not tab.is_checked("Sudeste")
    tab.click("Save")
    expect shown(bruno, 2).proposal.trial.audience.regions == [:sul]
  })
}
