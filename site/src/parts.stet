// Small pieces that several screens show about an experiment.
import ../../share/proposal { Stage }
import ../../share/trial { Trial }
import ../../src/summary { Summary }
import ./words

table tone(stage: Stage) -> Literal {
  :waiting                => "primary"
  :overdue or :sent_back  => "warning"
  :scheduled or :running  => "success"
  :finished or :withdrawn => "over"
}

pub view StageBadge(stage: Stage) {
  <span class="badge stage {tone(stage)}">{stage.label}</span>
}

pub view ExperimentLink(experiment: Summary, ...a) {
  <a href="/experiments/{experiment.number}" ...>{experiment.proposal.title}</a>
}

pub view Assignment(trial: Trial) {
  <span class="assignment">
    <code>{trial.setting}</code> " = " <code class="value">{trial.value}</code>
  </span>
}

pub view Facts(trial: Trial) {
  <dl class="facts">
    <div><dt>"Setting"</dt><dd><code>{trial.setting}</code></dd></div>
    <div><dt>"Value"</dt><dd><code class="value">{trial.value}</code></dd></div>
    <div><dt>"Plans"</dt><dd>{words.plans(trial.audience.plans)}</dd></div>
    <div><dt>"Regions"</dt><dd>{words.regions(trial.audience.regions)}</dd></div>
    <div><dt>"Ages"</dt><dd>{words.ages(trial.audience.ages)}</dd></div>
    <div><dt>"Buckets"</dt><dd>{words.split(trial.buckets)}</dd></div>
    <div>
      <dt>"Dates"</dt><dd>"{words.period(trial.period)} ({words.days(trial.period.length())})"</dd>
    </div>
  </dl>
}

// For placing a bar along an axis, to a tenth of a percent.
pub fn percent(part: Int, whole: Int) -> F64 { (1000.0 * F64(part) / F64(whole)).round() / 10.0 }
