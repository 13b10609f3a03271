// Which experiments have one customer in a group on one day.
import time { Date }
import server/backend { Now, User }
import ../share/audience { Customer }
import ./access { Caller }
import ./state { State }
import ./summary { SettingGroup, by_setting, lasting_until }

// It repeats the question, since it stays on the screen while the next one is being asked.
pub data Answer { today: Date, customer: Customer, day: Date, settings: List<SettingGroup> }

// Answers for today if `day` is none. There's no answer for an earlier day, since the experiments
// may have been edited since.
export query for_customer(
  user: User,
  now: Now,
  db: State,
  customer: Customer,
  day: Date?,
) -> Answer {
  caller = Caller(user.id, user.role, now)
  asked = day else caller.today
  if asked < caller.today {
    return Answer { today: caller.today, customer, day: asked, settings: [] }
  }

  reaching =
    lasting_until(db, caller, asked).filter(it => it.proposal.trial.reaches(customer, asked))
  Answer { today: caller.today, customer, day: asked, settings: by_setting(reaching) }
}
