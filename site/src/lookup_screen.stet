// Describe a customer and a day, and see the values that they'd get.
import locale
import time { Date }
import ../../share/audience { Customer, Plan, Region }
import ../../share/buckets { Bucket }
import ../../src/lookup { Answer }
import ../../src/summary { SettingGroup, Summary }
import ./field { Field }
import ./layout { Shell }
import ./parts { ExperimentLink, StageBadge }
import ./words

// `bucket` is text, since a Bucket that's out of range would be taken for the default in silence.
view LookupScreen(
  edit plan: Plan = :free,
  edit region: Region = :sudeste,
  edit age: Size = 30,
  edit bucket: Text = "0",
  edit day: Date? = none,
) at "/customer" in Shell {
  live is_refused = parse_bucket(@bucket) is none

  // While the bucket is refused, only this answer's `today` is shown.
  live answer = await Server.lookup.for_customer(
    Customer {
      plan: @plan,
      region: @region,
      account_age: @age,
      bucket: parse_bucket(@bucket) else 0,
    },
    @day,
  )

  <title>"Try a customer"</title>
  <header>
    <hgroup>
      <h1>"Try a customer"</h1><p>"Describe someone, and see what they'd get on a day."</p>
    </hgroup>
  </header>
  <div class="customer-fields">
    <label>
      "Plan"
      <select value={edit @plan}>
        for choice in Plan.all { <option value={choice.name}>{choice.label}</option> }
      </select>
    </label>
    <label>
      "Region"
      <select value={edit @region}>
        for choice in Region.all { <option value={choice.name}>{choice.label}</option> }
      </select>
    </label>
    <Field label="Account age, in days" inputmode="numeric" value={edit @age}/>
    <Field label="Bucket" inputmode="numeric" value={edit @bucket} aria-invalid={@is_refused}/>
    <Field label="Day" type="date" value={@day else @answer.today} on.change={@day = value}/>
  </div>
  if @is_refused {
    <p class="alert danger" role="alert">"Enter a bucket from 0 to 99."</p>
  } else {
    <Findings answer={@answer}/>
  }
}

fn parse_bucket(text: Str) -> Bucket? { Bucket.of(try text.trim().to_int()) }

view Findings(answer: Answer) {
  <h2>{question(answer)}</h2>
  if answer.day < answer.today {
    <p class="empty">
      "Choose today or a later day. Experiments get edited, so only their histories say what happened before."
    </p>
  } else if answer.settings.is_empty() {
    <p class="empty">"No experiment reaches this customer, so they get the usual app."</p>
  }
  <ul class="served">
    for group in answer.settings { <Served group={group} bucket={answer.customer.bucket}/> }
  </ul>
}

fn question(answer: Answer) -> Text {
  Customer { plan, region, account_age, bucket } = answer.customer
  "On {locale.date(answer.day, :full)}, for a {plan.label} account in the {region.label} that's {words.days(account_age)} old, in bucket {bucket}"
}

fn is_in_control(experiment: Summary, bucket: Bucket) -> Bool {
  experiment.proposal.trial.buckets.group_of(bucket) == :control
}

view Served(group: SettingGroup, bucket: Bucket) {
  live approved =
    group.experiments.first_where(it => it.stage.is_approved() and not is_in_control(it, bucket))

  <li class="card stack">
    <h3><code>{group.setting}</code></h3>
    <p class="gets">
      if @approved is some(experiment) {
        "{experiment.proposal.trial.value}"
      } else {
        <span class="muted">"The usual value"</span>
      }
    </p>
    <ul>
      for experiment in group.experiments {
        <li>
          <span>
            <ExperimentLink experiment={experiment}/>
            if is_in_control(experiment, bucket) {
              if experiment.stage.is_approved() { " has" } else { " would have" }
              " them in its control group"
            } else if not experiment.stage.is_approved() {
              " would give " <code class="value">{experiment.proposal.trial.value}</code>
            }
          </span>
          <StageBadge stage={experiment.stage}/>
        </li>
      }
    </ul>
  </li>
}
