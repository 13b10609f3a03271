// The shared calendar: a month of days across, and a row for each experiment, grouped by setting.
import icons { Icon }
import locale
import time { Date, YearMonth }
import widgets/tooltips
import ../../share/period { Period }
import ../../share/trial { Trial }
import ../../src/calendar { Sheet }
import ../../src/summary { Summary }
import ./layout { Shell }
import ./parts { ExperimentLink, percent }
import ./words

view CalendarScreen(
  edit month: YearMonth? = none,
  edit proposals: Bool = false,
) at "/calendar" in Shell {
  live sheet = await Server.calendar.sheet(@month, @proposals)
  live name = locale.date(@sheet.month.first_day(), :month_and_year)

  <title>"Calendar"</title>
  <header>
    <hgroup>
      <h1>{@name}</h1>
      <p>
        "Approved experiments can share a setting and a day, but never give a customer two values."
      </p>
    </hgroup>
    <div class="row">
      <label>
        <input type="checkbox" role="switch" checked={edit @proposals}/>"Show proposals"
      </label>
      <button
        class="icon"
        aria-label="Previous month"
        on.click={@month = (@month else @sheet.month).plus_months(-1)}
      >
        <Icon name={icons.chevron_left}/>
      </button>
      <button on.click={@month = none}>"Today"</button>
      <button
        class="icon"
        aria-label="Next month"
        on.click={@month = (@month else @sheet.month).plus_months(1)}
      >
        <Icon name={icons.chevron_right}/>
      </button>
    </div>
  </header>
  if @sheet.lanes.is_empty() {
    <p class="empty">
      if @sheet.with_proposals {
        "Nothing is planned for {@name}."
      } else {
        "Nothing has been approved for {@name}."
      }
    </p>
  } else {
    <Timeline sheet={@sheet}/>
    if @sheet.with_proposals {
      <p class="muted">"A dashed bar is a proposal, which reaches nobody unless it's approved."</p>
    }
  }
  <tooltips.Tooltips/>
}

view Timeline(sheet: Sheet) {
  live month = Period { first_day: sheet.month.first_day(), last_day: sheet.month.last_day() }
  live days = @month.first_day.through(@month.last_day)

  <div class="timeline">
    <div class="sheet">
      <div class="days" aria-hidden="true">
        for day in @days key day.day {
          <div
            class.monday={day.weekday() == 1}
            class.weekend={day.weekday() >= 6}
            class.today={day == sheet.today}
          >
            <small>{locale.weekday_name(day.weekday(), short: true).first_bytes(1)}</small>
            <b>"{day.day}"</b>
          </div>
        }
      </div>
      for lane in sheet.lanes {
        <h2><code>{lane.setting}</code></h2>
        for experiment in lane.experiments { <Booking experiment={experiment} month={@month}/> }
      }
    </div>
  </div>
}

// The buckets come first, since a short bar cuts off the rest.
fn customers(trial: Trial) -> Text {
  audience = words.audience(trial.audience)
  if words.split_in_list(trial.buckets) is some(buckets) {
    "{buckets} · {audience}"
  } else {
    audience
  }
}

view Booking(experiment: Summary, month: Period) {
  live trial = experiment.proposal.trial
  live details = "{experiment.stage.label} · {words.period(@trial.period)} · {customers(@trial)}"

  <div class="booking">
    <div class="who">
      <ExperimentLink experiment={experiment}/><small>{experiment.owner}</small>
    </div>
    if @trial.period.shared_with(month) is some(days) {
      <div class="slot">
        <a
          class="bar"
          class.proposed={not experiment.stage.is_approved()}
          class.finished={experiment.stage is :finished}
          class.from-before={@trial.period.first_day < month.first_day}
          class.goes-on={@trial.period.last_day > month.last_day}
          style.margin-left="{percent(days.first_day.day - 1, month.length())}%"
          style.width="{percent(days.length(), month.length())}%"
          href="/experiments/{experiment.number}"
          aria-label="{experiment.proposal.title}: {@details}"
          data-tip={@details}
        >
          <b>{@trial.value}</b>" · {customers(@trial)}"
        </a>
      </div>
    }
  </div>
}
