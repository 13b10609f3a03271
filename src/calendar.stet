// The shared calendar, a month at a time.
import time { Date, YearMonth }
import server/backend { Now, User }
import ./access { Caller }
import ./state { State }
import ./summary { Summary, lasting_until }

// The experiments on one setting, earliest first.
pub data Lane { key setting: Text, experiments: List<Summary> }

pub data Sheet { today: Date, month: YearMonth, lanes: List<Lane> }

// Gives this month if `month` is none.
export query sheet(
  user: User,
  now: Now,
  db: State,
  month: YearMonth?,
  with_proposals: Bool,
) -> Sheet {
  caller = Caller(user.id, user.role, now)
  shown = month else caller.today.year_month()
  var by_setting = Map<Text, List<Summary>>()
  for experiment in lasting_until(db, caller, shown.first_day()) {
    trial = experiment.proposal.trial
    if trial.period.first_day <= shown.last_day()
        and (with_proposals or experiment.stage.is_approved()) {
      by_setting.get_or_insert(trial.setting, []).push(experiment)
    }
  }

  lanes = by_setting.map((setting, experiments) => Lane { setting, experiments })
  Sheet { today: caller.today, month: shown, lanes: lanes.sorted_by(lane => lane.setting) }
}
