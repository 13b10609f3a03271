// Draws two trials over each other: by plan and region, by day, by age of account and by bucket.
import ../../share/audience { AgeRange, Audience, Plan, Region }
import ../../share/buckets { BucketRange, Split, unsplit }
import ../../share/clash { Overlap }
import ../../share/period { Period }
import ../../share/trial { Trial }
import ./parts { percent }
import ./words

pub data Titles { mine: Text, theirs: Text }

pub view OverlapPicture(titles: Titles, mine: Trial, theirs: Trial, overlap: Overlap) {
  <div class="overlap">
    <Grid mine={mine.audience} theirs={theirs.audience}/>
    <div class="stack">
      <Bars
        label="Days"
        titles={titles}
        mine={days_bar(mine.period)}
        theirs={days_bar(theirs.period)}
        both={days_bar(overlap.period)}
      />
      <AgeBars
        titles={titles}
        mine={mine.audience.ages}
        theirs={theirs.audience.ages}
        both={overlap.audience.ages}
      />
      <BucketBars
        titles={titles}
        mine={mine.buckets}
        theirs={theirs.buckets}
        caught={overlap.buckets}
      />
    </div>
  </div>
}

table Reach | label: Str {
  neither   | "Neither"
  mine      | "Only this one"
  theirs    | "Only the other"
  both      | "Both"
}

fn reach(mine: Audience, theirs: Audience, plan: Plan, region: Region) -> Reach {
  is_mine = mine.plans.has(plan) and mine.regions.has(region)
  is_theirs = theirs.plans.has(plan) and theirs.regions.has(region)
  match (is_mine, is_theirs) {
    (true, true) => :both
    (true, false) => :mine
    (false, true) => :theirs
    (false, false) => :neither
  }
}

view Grid(mine: Audience, theirs: Audience) {
  <div class="reach">
    <span></span>
    for plan in Plan.all { <small class="plan">{plan.label}</small> }
    for region in Region.all {
      <small>{region.label}</small>
      for plan in Plan.all {
        cell = reach(mine, theirs, plan, region)
        <span
          class="cell {cell.name}"
          role="img"
          aria-label="{plan.label} in {region.label}: {cell.label}"
        >
          if cell is :both { "both" }
        </span>
      }
    }
  </div>
}

// A stretch of an axis, which stops just before `end`.
data Bar { start: Int, end: Int, label: Text }

fn days_bar(period: Period) -> Bar {
  Bar {
    start: period.first_day.day_number(),
    end: period.last_day.day_number() + 1,
    label: words.period(period),
  }
}

fn ages_bar(ages: AgeRange, edge: Int) -> Bar {
  Bar { start: ages.youngest, end: (ages.oldest else edge) + 1, label: words.ages(ages) }
}

// A range with no upper limit runs to an edge that's some way past every age that's named.
view AgeBars(titles: Titles, mine: AgeRange, theirs: AgeRange, both: AgeRange) {
  live highest = max(mine.oldest else mine.youngest, theirs.oldest else theirs.youngest)
  live edge = @highest + @highest / 2 + 1

  <Bars
    label="Ages"
    titles={titles}
    mine={ages_bar(mine, @edge)}
    theirs={ages_bar(theirs, @edge)}
    both={ages_bar(both, @edge)}
  />
}

view Bars(label: Str, titles: Titles, mine: Bar, theirs: Bar, both: Bar) {
  live axis = Bar { start: min(mine.start, theirs.start), end: max(mine.end, theirs.end), label }

  <div class="bars" role="group" aria-label={label}>
    <Caption title={titles.mine} text={mine.label}/>
    <div class="track">
      <Stretch class="mine" bar={mine} axis={@axis}/><Stretch class="both" bar={both} axis={@axis}/>
    </div>
    <div class="track">
      <Stretch class="theirs" bar={theirs} axis={@axis}/>
      <Stretch class="both" bar={both} axis={@axis}/>
    </div>
    <Caption title={titles.theirs} text={theirs.label}/>
  </div>
}

view BucketBars(titles: Titles, mine: Split, theirs: Split, caught: List<BucketRange>) {
  <div class="bars buckets" role="group" aria-label="Buckets">
    <Caption title={titles.mine} text={words.split(mine)}/>
    <BucketTrack side={:mine} split={mine} caught={caught}/>
    <BucketTrack side={:theirs} split={theirs} caught={caught}/>
    <Caption title={titles.theirs} text={words.split(theirs)}/>
    <small class="bar-key" aria-hidden="true">
      <span><i></i>"Trial"</span>
      <span><i class="control"></i>"Control"</span>
      <span><i class="both"></i>"Caught"</span>
    </small>
  </div>
}

fn buckets_bar(range: BucketRange) -> Bar {
  Bar { start: range.first, end: range.last + 1, label: words.bucket_range(range) }
}

view BucketTrack(side: Reach, split: Split, caught: List<BucketRange>) {
  live axis = buckets_bar(unsplit.trial)

  <div class="track">
    <Stretch class="trial {side.name}" bar={buckets_bar(split.trial)} axis={@axis}/>
    if split.control is some(control) {
      <Stretch class="control {side.name}" bar={buckets_bar(control)} axis={@axis}/>
    }
    for range in caught key range.first {
      <Stretch class="both" bar={buckets_bar(range)} axis={@axis}/>
    }
  </div>
}

view Caption(title: Str, text: Str) { <small class="caption"><b>{title}</b>": {text}"</small> }

view Stretch(bar: Bar, axis: Bar, ...span) {
  live whole = axis.end - axis.start

  <span
    style.left="{percent(bar.start - axis.start, @whole)}%"
    style.width="{percent(bar.end - bar.start, @whole)}%"
    ...
  ></span>
}
