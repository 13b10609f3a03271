// The fields of a proposal.
import editing { Draft }
import text_search
import widgets/combobox
import ../../share/audience { Audience, Plan, Region }
import ../../share/buckets { Split }
import ../../share/proposal { Proposal }
import ../../share/trial { SettingKey }
import ./field { Field }

pub view ProposalFields(edit draft: Draft<Proposal>, settings: List<Text>) {
  <div class="stack fields">
    <Field label="Title" value={edit @draft.title} required autocomplete="off"/>
    <SettingField setting={edit @draft.trial.setting} known={settings}/>
    <Field
      label="Trial value"
      value={edit @draft.trial.value}
      required
      autocomplete="off"
      autocapitalize="none"
    />
    <div class="pair">
      <Field label="First day" type="date" value={edit @draft.trial.period.first_day} required/>
      <Field label="Last day" type="date" value={edit @draft.trial.period.last_day} required/>
    </div>
    <AudienceFields audience={edit @draft.trial.audience}/>
    <BucketFields buckets={edit @draft.trial.buckets}/>
    <div>
      <label>
        "Hypothesis (optional)"
        <textarea
          value={edit @draft.hypothesis}
          placeholder="What do you expect to happen, and how will you tell?"
        ></textarea>
      </label>
    </div>
  </div>
}

view SettingField(edit setting: Draft<SettingKey>, known: List<Text>) {
  live matches = known.filter(key => text_search.contains(key, @setting.text()))

  <div>
    <label for="setting">"Setting"</label>
    <combobox.Combobox
      id="setting"
      text={@setting.text()}
      options={@matches}
      no_options=""
      placeholder="Pick one, or type a new key"
      autocapitalize="none"
      form-part={edit @setting}
      on.input={editing.enter(edit @setting, value)}
      on.pick={editing.enter(edit @setting, value)}
    >
      view row(key) { <code>{key}</code> }
    </combobox.Combobox>
  </div>
}

view AudienceFields(edit audience: Draft<Audience>) {
  <fieldset class="choices">
    <legend>"Plans"</legend>
    for plan in Plan.all {
      <label>
        <input type="checkbox" value={plan} checked={edit @audience.plans}/>{plan.label}
      </label>
    }
  </fieldset>
  <fieldset class="choices">
    <legend>"Regions"</legend>
    for region in Region.all {
      <label>
        <input type="checkbox" value={region} checked={edit @audience.regions}/>{region.label}
      </label>
    }
  </fieldset>
  <div class="pair">
    <Field
      label="Youngest account, in days"
      inputmode="numeric"
      value={edit @audience.ages.youngest}
      required
    />
    <Field
      label="Oldest account, in days"
      inputmode="numeric"
      value={edit @audience.ages.oldest}
      placeholder="No limit"
    />
  </div>
}

view BucketFields(edit buckets: Draft<Split>) {
  // With only one end, the control is still there, and so is refused.
  fn drop_blank_control() {
    is_blank = @buckets.control.first.text().is_blank() and @buckets.control.last.text().is_blank()
    @buckets.control.switch(not is_blank)
  }

  <div class="pair">
    <Field
      label="First trial bucket"
      inputmode="numeric"
      value={edit @buckets.trial.first}
      required
    />
    <Field label="Last trial bucket" inputmode="numeric" value={edit @buckets.trial.last} required/>
  </div>
  <fieldset class="pair" aria-label="Control group" form-part={edit @buckets.control}>
    <Field
      label="First control bucket"
      inputmode="numeric"
      value={edit @buckets.control.first}
      placeholder="No control"
      on.input={drop_blank_control()}
    />
    <Field
      label="Last control bucket"
      inputmode="numeric"
      value={edit @buckets.control.last}
      placeholder="No control"
      on.input={drop_blank_control()}
    />
  </fieldset>
  <small class="muted">
    "Each bucket from 0 to 99 has 1% of the audience. The trial gets your value, and the control is promised the usual one."
  </small>
}
