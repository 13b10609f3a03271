// Describe a customer and a day, and see the values that they'd get.
import locale
import time { Date }
import ../../share/audience { Customer, Plan, Region }
import ../../src/lookup { Answer }
import ../../src/summary { SettingGroup }
import ./layout { Field, Shell }
import ./parts { ExperimentLink, StageBadge }
import ./words

view LookupScreen(
  edit plan: Plan = :free,
  edit region: Region = :sudeste,
  edit age: Size = 30,
  edit day: Date? = none,
) at "/customer" in Shell {
  live answer = await Server.lookup.for_customer(
    Customer { plan: @plan, region: @region, account_age: @age },
    @day,
  )

  <title>"Try a customer"</title>
  <header>
    <hgroup>
      <h1>"Try a customer"</h1><p>"Describe someone, and see what they'd get on a day."</p>
    </hgroup>
  </header>
  <div class="customer-fields">
    <label>
      "Plan"
      <select value={edit @plan}>
        for choice in Plan.all { <option value={choice.name}>{choice.label}</option> }
      </select>
    </label>
    <label>
      "Region"
      <select value={edit @region}>
        for choice in Region.all { <option value={choice.name}>{choice.label}</option> }
      </select>
    </label>
    <Field label="Account age, in days" inputmode="numeric" value={edit @age}/>
    <Field label="Day" type="date" value={@day else @answer.today} on.change={@day = value}/>
  </div>
  <h2>{question(@answer)}</h2>
  if @answer.day < @answer.today {
    <p class="empty">
      "Choose today or a later day. Experiments get edited, so only their histories say what happened before."
    </p>
  } else if @answer.settings.is_empty() {
    <p class="empty">"No experiment reaches this customer, so they get the usual app."</p>
  }
  <ul class="served">
    for group in @answer.settings { <Served group={group}/> }
  </ul>
}

fn question(answer: Answer) -> Text {
  Customer { plan, region, account_age, bucket: _ } = answer.customer
  "On {locale.date(answer.day, :full)}, for a {plan.label} account in the {region.label} that's {words.days(account_age)} old"
}

view Served(group: SettingGroup) {
  live approved = group.experiments.first_where(it => it.stage.is_approved())

  <li class="card stack">
    <h3><code>{group.setting}</code></h3>
    <p class="gets">
      if @approved is some(experiment) {
        "{experiment.proposal.trial.value}"
      } else {
        <span class="muted">"The usual value"</span>
      }
    </p>
    <ul>
      for experiment in group.experiments {
        <li>
          <span>
            <ExperimentLink experiment={experiment}/>
            if not experiment.stage.is_approved() {
              " would give " <code class="value">{experiment.proposal.trial.value}</code>
            }
          </span>
          <StageBadge stage={experiment.stage}/>
        </li>
      }
    </ul>
  </li>
}
