import test_tabs { BrowserTab, css }
import text_search
import server/scenarios { becomes_true, wait }
import ../share/audience { AgeRange }
import ../share/proposal { Proposal }
import ../share/samples { green_button, split }
import ./experiments
import ./helpers/company { company, company_with_layouts, layout }
import ./helpers/users { invited }
import ./main { play }

test "a clash is counted until its last shared day has passed" with scenarios {
  play(() => {
    ana = company().ana
    board = ana.send(Server.board.overview(:current))
    expect board.totals == Totals { running: 1, scheduled: 2, in_review: 4, clashes: 3 }
    expect board.listings.map(it => (it.experiment.number, it.clashes, it.blockers)) == [
      (1, 1, 0), (2, 2, 2), (3, 1, 0), (4, 0, 0), (5, 0, 0), (7, 1, 0), (8, 1, 0), (9, 0, 0),
      (10, 0, 0),
    ]

    wait(16 * 24h)  // It's March 21, which is the green button's last day.
    expect ana.send(Server.board.overview(:current)).totals.clashes == 3
    wait(24h)
    expect ana.send(Server.board.overview(:current)).totals.clashes == 2
  })
}

test "a proposal that was never approved moves to the past after its last day" with scenarios {
  play(() => {
    ana = company().ana
    wait(13 * 24h)  // It's March 18, which would have been the dark home screen's last day.
    expect ana.send(Server.board.overview(:past)).listings.map(it => it.experiment.number)
      == [6, 11]
    wait(24h)
    expect ana.send(Server.board.overview(:past)).listings.map(it => it.experiment.number)
      == [6, 10, 11]
  })
}

// ## Through the page

test "the board's figures and rows" with scenarios, test_tabs {
  play(() => {
    tab = company().bruno.open_tab("/")
    expect tab.texts(css(".stats dd")) == ["1", "2", "4", "3"]
    expect tab.texts(css(".needing-me li")) == [
      "Orange button clashes with an approved experiment. Narrow or postpone it.",
      "Dark home screen missed its start, and needs new dates.",
    ]
    expect tab.texts(css(".row-link")) == [
      "Pix first", "Dark home screen", "Green button", "Guided tour", "Annual offer",
      "Orange button", "Purple for veterans", "Two-step welcome", "Boleto for firms",
    ]
    expect tab.texts(css("tbody .stage")) == [
      "Running", "Missed its start", "Approved", "In review", "Sent back",
      "In review", "Approved", "In review", "In review",
    ]
    expect tab.texts(css("tbody tr:nth-child(6) td")) == [
      "Orange button #2 · Bruno Lima",
      "checkout.button_color orange",
      "Plus, Premium · Sudeste, Sul Accounts 30 days or older",
      "Mar 15 – Mar 28, 2027",
      "In review",
      "Blocked, 2 clashes",
    ]
  })
}

test "a row has its buckets, if its trial doesn't take them all" with scenarios, test_tabs {
  play(() => {
    cells = company_with_layouts().ana.open_tab("/").texts(css("tbody td"))
    expect cells.filter(it => it.contains("Trial")) == [
      "All plans · All of Brazil Accounts of any age Trial 0–9 (10%) · Control 10–19 (10%)",
      "All plans · All of Brazil Accounts of any age Trial 20–29 (10%) · Control 10–19 (10%)",
    ]
  })
}

test "the board can be narrowed to one's own, to the past, or by a search"
    with scenarios, test_tabs {
  play(() => {
    tab = company().ana.open_tab("/")
    tab.type("Search", "bruno checkout")
    expect becomes_true(
      2s,
      () => tab.texts(css(".row-link")) == ["Orange button", "Boleto for firms"],
    )
    tab.click("Mine")
    expect tab.texts(css(".row-link"))
      == ["Two-step welcome", "Annual offer", "Green button", "Short welcome"]
    tab.click("Past")
    expect tab.texts(css(".row-link")) == ["Blue button", "Short welcome"]
  })
}

fn found_by(tab: BrowserTab, words: Str) -> List<Text> {
  tab.type("Search", words)
  wait(1s)
  tab.texts(css(".row-link"))
}

test "a search finds a row by its number, ages, buckets, last day or clashes"
    with scenarios, test_tabs {
  play(() => {
    tab = company_with_layouts().ana.open_tab("/")
    expect found_by(tab, "#2") == ["Orange button"]
    expect found_by(tab, "Blocked") == ["Orange button"]
    expect found_by(tab, "365") == ["Purple for veterans"]
    expect found_by(tab, "Control") == ["Grid", "List"]
    expect found_by(tab, "Apr")
      == ["Annual offer", "Purple for veterans", "Two-step welcome", "Boleto for firms"]
    expect found_by(tab, "bruno checkout") == ["Orange button", "Boleto for firms"]
    expect found_by(tab, "Sul") == ["Orange button", "Purple for veterans"]
  })
}

// This has what the company lacks: accents, thousands, a second year, and buckets with no control.
fn odd_one() -> Proposal {
  var odd = layout("Promoção (São João)", "R$ 9,90", split((50, 74)))
  odd.trial.audience.ages = AgeRange { youngest: 1_000, oldest: 36_500 }
  odd.trial.period.last_day = Date.of(2028, 1, 6) else panic("that's a date")
  odd
}

// The words are read from the screen, so this covers whatever a row comes to show.
test "each word on the board finds the rows that show it" with scenarios, test_tabs {
  set_time_limit(2m)
  play(() => {
    ana = company_with_layouts().ana
    _ = ana.send(Server.experiments.propose(odd_one()))
    tab = ana.open_tab(each("/", "/?scope=past"))
    rows = tab.texts(css("tbody tr"))
    for word in Set.of(rows.flat_map(row => row.words().list().map(it => Text(it)))) {
      _ = found_by(tab, word)
      found = tab.texts(css("tbody tr:has(.row-link)"))
      showing = rows.filter(row => text_search.contains(row, word))
      expect (word, showing.filter(row => not found.has(row))) == (word, [])

      // A number may find more, since a first day is also read as "Mar 8, 2027" and 2027-03-08.
      if not word.bytes.any(it => it.is_digit()) { expect (word, found) == (word, showing) }
    }
  })
}

test "an empty board says how to begin" with scenarios, test_tabs {
  play(() => {
    tab = invited("ann").open_tab("/")
    expect tab.texts(css(".stats dd")) == ["0", "0", "0", "0"]
    expect tab.is_visible("Nothing is planned yet. Propose an experiment to get started.")
  })
}

test "an owner isn't said to have no experiments before they've been fetched"
    with scenarios, test_tabs {
  play(() => {
    ann = invited("ann")
    _ = ann.send(Server.experiments.propose(green_button()))
    tab = ann.open_tab("/?scope=past")
    tab.set_network(:offline)
    tab.click("Mine")
    expect not tab.has_text(css("main"), "You haven't proposed an experiment yet.")
  })
}
