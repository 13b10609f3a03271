// Small pieces that several screens show about an experiment.
import ../../share/proposal { Stage }
import ../../share/trial { Trial }
import ../../src/summary { Summary }

table tone(stage: Stage) -> Literal {
  :waiting                => "primary"
  :overdue or :sent_back  => "warning"
  :scheduled or :running  => "success"
  :finished or :withdrawn => "over"
}

pub view StageBadge(stage: Stage) {
  <span class="badge stage {tone(stage)}">{stage.label}</span>
}

pub view ExperimentLink(experiment: Summary, ...a) {
  <a href="/experiments/{experiment.number}" ...>{experiment.proposal.title}</a>
}

pub view Assignment(trial: Trial) {
  <span class="assignment">
    <code>{trial.setting}</code> " = " <code class="value">{trial.value}</code>
  </span>
}
