// The shared calendar, a month at a time.
import time { Date, YearMonth }
import server/backend { Now, User }
import ./access { Caller }
import ./state { State }
import ./summary { SettingGroup, by_setting, lasting_until }

pub data Sheet { today: Date, month: YearMonth, with_proposals: Bool, lanes: List<SettingGroup> }

// Gives this month if `month` is none.
export query sheet(
  user: User,
  now: Now,
  db: State,
  month: YearMonth?,
  with_proposals: Bool,
) -> Sheet {
  caller = Caller(user.id, user.role, now)
  shown = month else caller.today.year_month()
  booked = lasting_until(db, caller, shown.first_day()).filter(it => {
    it.proposal.trial.period.first_day <= shown.last_day()
      and (with_proposals or it.stage.is_approved())
  })

  Sheet { today: caller.today, month: shown, with_proposals, lanes: by_setting(booked) }
}
