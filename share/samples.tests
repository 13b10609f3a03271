// Experiments for tests to start from. A scene begins on Monday, March 1, 2027.
import time { Date }
import ./audience { AgeRange, Audience }
import ./period { Period }
import ./proposal { Proposal }
import ./trial { Trial }

pub fn march(day: Int) -> Date { Date.of(2027, 3, day) else panic("March has no day {day}") }

pub fn days(first: Int, last: Int) -> Period {
  Period { first_day: march(first), last_day: march(last) }
}

pub fn green_button() -> Proposal {
  Proposal {
    title: "Green button",
    hypothesis: "More people will finish paying.",
    trial: Trial {
      setting: "checkout.button_color",
      value: "green",
      audience: Audience {
        plans: [:free, :plus],
        regions: [:nordeste, :sudeste],
        ages: AgeRange { youngest: 0, oldest: 90 },
      },
      period: days(8, 21),
    },
  }
}
