// The ways out of a trial's clashes, each as a button.
import icons { Icon }
import locale
import ../../share/stopping
import ../../share/trial { Trial }
import ../../src/remedies { Remedy }
import ../../src/summary { Summary }
import ../../src/ways_out { WayOut }
import ./words

// `saved` is none for a new proposal.
pub view WaysOutList(saved: Summary?, ways: List<WayOut>, on.choose: WayOut) {
  <ul class="ways-out" aria-label="Ways out">
    for way in ways key describe(way.remedy) {
      <li>
        <button
          type="button"
          class="plain"
          aria-label={describe(way.remedy)}
          on.click={await on.choose(way)}
        >
          <Icon
            name={match way.remedy.change {
              :postponed => icons.calendar_clock
              :moved => icons.move_horizontal
              else => icons.scissors
            }}
          />
          <span>
            <b>{describe(way.remedy)}</b>
            <small class={tone(way, saved)}>{consequence(way, saved)}</small>
          </span>
        </button>
      </li>
    }
  </ul>
}

pub fn stops(way: WayOut, saved: read Summary?) -> Bool {
  saved is some(it) and stopping.once_saved(it.stage, it.proposal.trial, way.remedy.trial)
}

fn tone(way: WayOut, saved: read Summary?) -> Literal {
  if stops(way, saved) or way.effect is :loses_approval { return "warning" }
  if way.clashes == 0 { "success" } else { "muted" }
}

pub fn describe(remedy: Remedy) -> Text {
  Trial { audience, period, buckets, .. } = remedy.trial
  match remedy.change {
    :plans => "Narrow to {words.plans(audience.plans)}"
    :regions => "Narrow to {words.regions(audience.regions)}"
    :ages => "Narrow to {words.ages(audience.ages).lower_ascii()}"
    :buckets => "Narrow to {words.both_ranges(buckets)}"
    :last_day => "End sooner, on {locale.date(period.last_day)}"
    :first_day => "Start later, on {locale.date(period.first_day)}"
    :moved => "Move to {words.both_ranges(buckets)}"
    :postponed => "Postpone to {words.period(period)}"
  }
}

pub fn consequence(way: WayOut, saved: read Summary?) -> Text {
  if stops(way, saved) { "{words.stop_warning} {outcome(way)}" } else { outcome(way) }
}

fn outcome(way: WayOut) -> Text {
  left = way.clashes.with_noun("clash", "clashes")
  clashes: Text = if way.clashes == 0 {
    "Leaves no clashes"
  } else if way.blockers > 0 {
    "Leaves {left}, and it's still blocked"
  } else {
    "Leaves {left}, but nothing blocks it"
  }

  match way.effect {
    :unapproved => "{clashes}."
    :keeps_approval => "{clashes}. It keeps its approval."
    :loses_approval => "{clashes}. It needs a new approval."
  }
}
