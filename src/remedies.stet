// Ways for a trial to get out of a rival's way.
import time { Date }
import ../share/audience { AccountAge, AgeRange, Audience, Plans, Regions }
import ../share/buckets { BucketRange, Split, stretches }
import ../share/clash
import ../share/period { Period }
import ../share/trial { Trial }

pub type Change = plans | regions | ages | buckets | last_day | first_day | moved | postponed

// `trial` is what the trial would become.
pub data Remedy { change: Change, trial: Trial }

// Returns each way to end a clash by giving up just one thing, and as little of it as will do.
pub fn narrowings(trial: Trial, rival: Trial) -> List<Remedy> {
  (mine, theirs) = (trial.audience, rival.audience)
  var found = List<Remedy>()
  if Plans.of(mine.plans.filter(plan => not theirs.plans.has(plan))) is some(plans) {
    found.push(with_audience(trial, :plans, Audience { ..mine, plans }))
  }

  if Regions.of(mine.regions.filter(region => not theirs.regions.has(region))) is some(regions) {
    found.push(with_audience(trial, :regions, Audience { ..mine, regions }))
  }

  for side in [younger_than(theirs.ages), older_than(theirs.ages)] {
    ages = mine.ages.shared_with(side else continue) else continue
    found.push(with_audience(trial, :ages, Audience { ..mine, ages }))
  }

  if uncontested_buckets(trial, rival) is some(kept) {
    found.push(Remedy { change: :buckets, trial: Trial { ..trial, buckets: kept } })
  }

  if days_before(trial.period, rival.period) is some(period) {
    found.push(Remedy { change: :last_day, trial: Trial { ..trial, period } })
  }

  if days_after(trial.period, rival.period) is some(period) {
    found.push(Remedy { change: :first_day, trial: Trial { ..trial, period } })
  }

  found
}

fn with_audience(trial: Trial, change: Change, audience: Audience) -> Remedy {
  Remedy { change, trial: Trial { ..trial, audience } }
}

fn younger_than(ages: AgeRange) -> AgeRange? {
  AgeRange { youngest: 0, oldest: try AccountAge.of(ages.youngest - 1) }
}

fn older_than(ages: AgeRange) -> AgeRange? {
  AgeRange { youngest: try AccountAge.of((try ages.oldest) + 1), oldest: none }
}

// Returns none if either range would be left empty.
fn uncontested_buckets(trial: Trial, rival: Trial) -> Split? {
  kept = try longest_uncontested(trial.buckets.trial, trial, rival)
  control = trial.buckets.control else return Split { trial: kept, control: none }
  Split { trial: kept, control: try longest_uncontested(control, trial, rival) }
}

fn longest_uncontested(range: BucketRange, trial: Trial, rival: Trial) -> BucketRange? {
  free = stretches(bucket => range.has(bucket) and not clash.is_contested(bucket, trial, rival))
  free.min_by(it => (-it.size(), it.first))
}

fn days_before(period: Period, rival: Period) -> Period? {
  last_day = try rival.first_day.plus_days(-1)
  if last_day < period.first_day { return none }
  period.shared_with(Period { first_day: period.first_day, last_day })
}

fn days_after(period: Period, rival: Period) -> Period? {
  period.rest_from(try rival.last_day.plus_days(1))
}

// Slides both ranges to the lowest buckets in which the trial clashes with none of the rivals.
pub fn move(trial: Trial, rivals: [Trial], today: Date) -> Remedy? {
  for amount in -99..=99 {
    moved = Trial { ..trial, buckets: trial.buckets.slid_by(amount) else continue }
    if not rivals.any(rival => clash.exists_from(today, moved, rival)) {
      return Remedy { change: :moved, trial: moved }
    }
  }

  none
}

// Moves the whole trial to the earliest days after today on which it clashes with none of the
// rivals.
pub fn postponement(trial: Trial, rivals: [Trial], today: Date) -> Remedy? {
  tomorrow = try today.plus_days(1)
  earliest = if trial.period.first_day < tomorrow { tomorrow } else { trial.period.first_day }

  // If it can't start at the earliest, it starts on the day after some rival ends.
  openings =
    rivals.filter_map(rival => rival.period.last_day.plus_days(1)).filter(day => day > earliest)
  for start in [earliest] + openings.sorted() {
    moved = Trial { ..trial, period: try trial.period.moved_to(start) }
    if not rivals.any(rival => clash.exists(moved, rival)) {
      return Remedy { change: :postponed, trial: moved }
    }
  }

  none
}
