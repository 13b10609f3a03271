// How experiments, audiences, buckets, dates and warnings are put into words.
import locale
import time { Date }
import ../../share/audience { AgeRange, Audience, Plan, Region }
import ../../share/buckets { BucketRange, Split, unsplit }
import ../../share/period { Period }
import ../../src/summary { Summary }

pub const stop_warning =
  "It's running. This stops it today, and the days that it has run leave the calendar."

pub fn objection(analyst: Str, reason: Str) -> Text { "{analyst} sent this back: “{reason}”" }

// As in "#2 · Bruno Lima".
pub fn byline(experiment: Summary) -> Text { "#{experiment.number} · {experiment.owner}" }

pub type Place = form | experiment_screen | queue

// On an experiment's screen this answers the heading "Clashes", and in the queue it follows the
// setting.
pub fn spelling_warning(place: Place, setting: Str) -> Text {
  caveat = "not counting withdrawn ones"
  advice = "Check its spelling, since a slip would hide clashes."
  match place {
    :form => "No other experiment uses {setting}, {caveat}. {advice}"
    :experiment_screen => "None, but no other experiment uses {setting}, {caveat}. {advice}"
    :queue => "No other experiment uses this setting, {caveat}, so check its spelling."
  }
}

pub fn plans(chosen: [Plan]) -> Text {
  labels = Plan.all.filter(plan => chosen.has(plan)).map(plan => Text(plan.label))
  if labels.size == Plan.all.size { "All plans" } else { labels.join(", ") }
}

pub fn regions(chosen: [Region]) -> Text {
  labels = Region.all.filter(region => chosen.has(region)).map(region => Text(region.label))
  if labels.size == Region.all.size { "All of Brazil" } else { labels.join(", ") }
}

pub fn days(count: Int) -> Text { count.with_noun("day", "days") }

pub fn ages(range: AgeRange) -> Text {
  match range.oldest {
    none if range.youngest == 0 => "Accounts of any age"
    none => "Accounts {days(range.youngest)} or older"
    some(oldest) if oldest == range.youngest => "Accounts {days(oldest)} old"
    some(oldest) => "Accounts {range.youngest.with_commas()} to {days(oldest)} old"
  }
}

pub fn audience(group: Audience) -> Text {
  "{plans(group.plans)} · {regions(group.regions)} · {ages(group.ages)}"
}

pub fn bucket_range(range: BucketRange) -> Text { "{range.first}–{range.last}" }

// As in "Bucket 49" or "Buckets 0–4, 7 and 10–19".
pub fn stretches(ranges: [BucketRange]) -> Text {
  parts = ranges.map(it => if it.size() == 1 { "{it.first}" } else { bucket_range(it) })
  noun = if ranges.sum(it => it.size()) == 1 { "Bucket" } else { "Buckets" }
  if parts.size <= 2 { return "{noun} {parts.join(" and ")}" }
  "{noun} {parts[..parts.size - 1].join(", ")} and {parts[parts.size - 1]}"
}

// As in "trial 0–9, control 10–19".
pub fn both_ranges(groups: Split) -> Text {
  control = groups.control else return "trial {bucket_range(groups.trial)}"
  "trial {bucket_range(groups.trial)}, control {bucket_range(control)}"
}

// As in "Trial 0–9 (10%) · Control 10–19 (10%)".
pub fn split(groups: Split) -> Text {
  trial = "Trial {with_share(groups.trial)}"
  control = groups.control else return "{trial} · No control"
  "{trial} · Control {with_share(control)}"
}

fn with_share(range: BucketRange) -> Text { "{bucket_range(range)} ({range.size()}%)" }

// A list says nothing of the buckets if the trial has them all.
pub fn split_in_list(groups: Split) -> Text? {
  if groups == unsplit { none } else { split(groups) }
}

pub fn short_date(day: Date) -> Text { locale.date(day, :month_and_day) }

pub fn period(dates: Period) -> Text {
  Period { first_day, last_day } = dates
  if first_day == last_day { return locale.date(first_day) }
  start = if first_day.year == last_day.year {
    short_date(first_day)
  } else {
    locale.date(first_day)
  }

  "{start} – {locale.date(last_day)}"
}
