// A company's experiments as they stand on Friday, March 5, 2027, for the scenes that read the
// screens.
//
//      Owner  Setting                   Days             Stage
//   1  Ana    checkout.button_color     Mar 8 – 21       approved
//   2  Bruno  checkout.button_color     Mar 15 – 28      in review, and blocked by 1 and 3
//   3  Carla  checkout.button_color     Mar 18 – Apr 7   approved
//   4  Carla  checkout.default_payment  Mar 2 – 31       running
//   5  Bruno  checkout.default_payment  Apr 1 – 14       in review
//   6  Ana    onboarding.steps          Mar 2 – 3        finished
//   7  Carla  onboarding.steps          Mar 10 – 24      in review, and clashes with 8
//   8  Ana    onboarding.steps          Mar 22 – Apr 4   in review
//   9  Ana    home.banner               Mar 12 – Apr 9   sent back
//  10  Bruno  home.theme                Mar 4 – 18       missed its start
//  11  Carla  checkout.button_color     Mar 8 – 31       withdrawn
import test_tabs { BrowserTab }
import time { Date }
import server/scenarios { TestClient, wait }
import ../../share/audience { AccountAge, AgeRange, Audience, Plan, Plans, Region, Regions }
import ../../share/buckets { Split }
import ../../share/period { Period }
import ../../share/proposal { Proposal }
import ../../share/samples { days, green_button, in_buckets, march, orange_button, split }
import ../../share/trial { Trial }
import ../experiments
import ../reviews
import ./requests { version }
import ./users { invited }

// Eva is the analyst.
pub data Company { ana: TestClient, bruno: TestClient, carla: TestClient, eva: TestClient }

pub fn company() -> Company {
  ana = invited("ana", full_name: "Ana Souza")
  bruno = invited("bruno", full_name: "Bruno Lima")
  carla = invited("carla", full_name: "Carla Mendes")
  eva = invited("eva", role: :analyst, full_name: "Eva Rocha")
  owners = [ana, bruno, carla, carla, bruno, ana, carla, ana, ana, bruno, carla]
  for i, proposal in proposals() { _ = owners[i].send(Server.experiments.propose(proposal)) }
  for number in [1, 3, 4, 6] { eva.send(Server.reviews.approve(version(number))) }
  eva.send(Server.reviews.send_back(version(9), "Finance hasn't signed off on this discount yet."))
  carla.send(Server.experiments.withdraw(version(11)))
  wait(4 * 24h)
  Company { ana, bruno, carla, eva }
}

// The same, with two more that are approved, and share a control group in buckets 10 to 19. Ana's
// "Grid" is number 12, with its trial in 0 to 9, and Bruno's "List" is 13, in 20 to 29.
pub fn company_with_layouts() -> Company {
  team = company()
  for number in team.propose_layouts() { team.eva.send(Server.reviews.approve(version(number))) }
  team
}

// Here those two are still in review, and Eva has approved 7. So 12, 13 and 5 are ready, in that
// order, and 2 and 8 are blocked.
pub fn company_with_three_ready() -> Company {
  team = company()
  team.eva.send(Server.reviews.approve(version(7)))
  _ = team.propose_layouts()
  team
}

fn Company.propose_layouts(self) -> List<Int> {
  [
    (@ana, layout("Grid", "grid", split((0, 9), control: (10, 19)))),
    (@bruno, layout("List", "list", split((20, 29), control: (10, 19)))),
  ].map(((owner, proposal)) => owner.send(Server.experiments.propose(proposal)))
}

// Carla proposes a third layout, beside "Grid" and "List", and opens it.
pub fn carlas_layout(value: Str, buckets: Split) -> BrowserTab {
  carla = company_with_layouts().carla
  number = carla.send(Server.experiments.propose(layout("Third", value, buckets)))
  carla.open_tab("/experiments/{number}")
}

pub fn layout(title: Str, value: Str, buckets: Split) -> Proposal {
  everyone = audience(Plan.all, Region.all, 0, none)
  in_buckets(sample(title, "home.layout", value, everyone, days(8, 14)), buckets)
}

pub fn proposals() -> List<Proposal> {
  everyone = audience(Plan.all, Region.all, 0, none)
  veterans = audience([:premium, :business], [:sul], 365, none)
  inland_firms = audience([:business], [:norte, :centro_oeste], 180, none)
  newcomers = audience([:free, :plus], Region.all, 0, 14)
  northern_newcomers = audience([:free], [:norte, :nordeste], 0, 3)
  payers = audience([:plus, :premium], Region.all, 180, 730)
  [
    green_button(),
    orange_button(),
    sample("Purple for veterans", "checkout.button_color", "purple", veterans, into_april(18, 7)),
    sample("Pix first", "checkout.default_payment", "pix", everyone, days(2, 31)),
    sample("Boleto for firms", "checkout.default_payment", "boleto", inland_firms, april(1, 14)),
    sample("Short welcome", "onboarding.steps", "3", newcomers, days(2, 3)),
    sample("Guided tour", "onboarding.steps", "7", newcomers, days(10, 24)),
    sample("Two-step welcome", "onboarding.steps", "2", northern_newcomers, into_april(22, 4)),
    sample("Annual offer", "home.banner", "Anual com 20% off", payers, into_april(12, 9)),
    sample("Dark home screen", "home.theme", "dark", everyone, days(4, 18)),
    sample("Blue button", "checkout.button_color", "blue", everyone, days(8, 31)),
  ]
}

fn sample(title: Str, setting: Str, value: Str, audience: Audience, period: Period) -> Proposal {
  Proposal { title, hypothesis: "", trial: Trial { setting, value, audience, period } }
}

fn audience(
  plans: [Plan],
  regions: [Region],
  youngest: AccountAge,
  oldest: AccountAge?,
) -> Audience {
  Audience { plans, regions, ages: AgeRange { youngest, oldest } }
}

fn april_day(day: Int) -> Date { Date.of(2027, 4, day) else panic("April has no day {day}") }

fn april(first: Int, last: Int) -> Period {
  Period { first_day: april_day(first), last_day: april_day(last) }
}

fn into_april(first: Int, last: Int) -> Period {
  Period { first_day: march(first), last_day: april_day(last) }
}
