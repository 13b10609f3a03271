// The table of experiments, which can be searched, filtered and sorted.
import fields
import icons { Icon }
import time { Date }
import extra/data_table { FilterOption }
import ../../share/proposal { Stage }
import ../../src/board { Listing, Scope }
import ./parts { StageBadge }
import ./words

// The table searches just the fields that a column names. So every word that a cell draws has to
// come from its column's field, or from one in its `also_shows`.
data Line {
  number: Int,
  title: Text,
  byline: Text,
  setting: Text,
  value: Text,
  audience: Text,
  ages: Text,
  buckets: Text?,
  first_day: Date,
  dates: Text,
  stage: Stage,
  clashes: Int,
  blockers: Int,
  clash_words: Text,
}

Line is fields.Fields

fn Line.new(listing: Listing) -> Line {
  Listing { experiment, clashes, blockers } = listing
  trial = experiment.proposal.trial
  Line {
    number: experiment.number,
    title: experiment.proposal.title,
    byline: words.byline(experiment),
    setting: trial.setting,
    value: trial.value,
    audience: "{words.plans(trial.audience.plans)} · {words.regions(trial.audience.regions)}",
    ages: words.ages(trial.audience.ages),
    buckets: words.split_in_list(trial.buckets),
    first_day: trial.period.first_day,
    dates: words.period(trial.period),
    stage: experiment.stage,
    clashes,
    blockers,
    clash_words: clash_words(listing),
  }
}

fn clash_words(listing: Listing) -> Text {
  if listing.clashes == 0 { return "None" }
  count = listing.clashes.with_noun("clash", "clashes")
  if listing.blockers > 0 { "Blocked, {count}" } else { count }
}

table when_empty(scope: Scope) -> Str {
  :current => "Nothing is planned yet. Propose an experiment to get started."
  :mine    => "You haven't proposed an experiment yet."
  :past    => "Experiments are kept here once they're over or withdrawn."
}

pub view BoardTable(listings: List<Listing>, scope: Scope) {
  // A tablet has no room for every column, where a phone gets cards instead.
  var is_tablet = Window.matches_media("(min-width: 769px) and (max-width: 1000px)")
  live stages = Stage.all.map(stage => FilterOption { value: stage.name, label: stage.label })
  live columns = [
    data_table.column("title", "Experiment", cell_class: "wrap", also_shows: ["byline"]),
    data_table.column("setting", "Setting", filter: true, cell_class: "wrap", also_shows: [
      "value",
    ]),
    data_table.column(
      "audience",
      "Audience",
      sortable: false,
      hidden: @is_tablet,
      cell_class: "wrap",
      also_shows: ["ages", "buckets"],
    ),
    data_table.column("first_day", "Dates", also_shows: ["dates"]),
    data_table.column("stage", "Status", options: @stages),
    data_table.column("clashes", "Clashes", also_shows: ["clash_words"]),
  ]
  live lines = listings.map(listing => Line(listing))
  live order = if scope is :current { "first_day" } else { "-first_day" }
  live table = data_table.table(@lines, line => "{line.number}", @columns, default_sort: @order)

  <data_table.DataTable table={@table} label="Experiments" empty={when_empty(scope)}>
    view cell(line, field) { <Cell line={line} field={field}/> }
  </data_table.DataTable>
}

view Cell(line: Line, field: Text) {
  match field {
    "title" => <div class="two-lines">
      <a class="row-link" href="/experiments/{line.number}">{line.title}</a>
      <small>{line.byline}</small>
    </div>
    "setting" => <div class="two-lines">
      <BreakableKey setting={line.setting}/><code class="value">{line.value}</code>
    </div>
    "audience" => <div class="two-lines">
      <span>{line.audience}</span><small>{line.ages}</small>
      if line.buckets is some(buckets) { <small>{buckets}</small> }
    </div>
    "first_day" => "{line.dates}"
    "stage" => <StageBadge stage={line.stage}/>
    else => <ClashesCell line={line}/>
  }
}

// A long key wraps at its dots.
view BreakableKey(setting: Str) {
  <code>
    for i, part in setting.split('.').list() key i {
      if i > 0 { "." <wbr/> }
      "{part}"
    }
  </code>
}

view ClashesCell(line: Line) {
  if line.blockers > 0 {
    <span class="clash-count danger"><Icon name={icons.octagon_x}/>{line.clash_words}</span>
  } else if line.clashes > 0 {
    <span class="clash-count warning"><Icon name={icons.triangle_alert}/>{line.clash_words}</span>
  } else {
    <span class="muted">{line.clash_words}</span>
  }
}
