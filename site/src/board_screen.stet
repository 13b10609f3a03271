// The first screen: how things stand, what's waiting for this person, and the experiments.
import icons { Icon }
import locale
import widgets/tabs
import ../../src/board { Listing, Scope, Totals }
import ./board_table { BoardTable }
import ./layout { Shell }
import ./parts { ExperimentLink }

table scope_label(scope: Scope) -> Str {
  :current => "Current"
  :mine    => "Mine"
  :past    => "Past"
}

view BoardScreen(edit scope: Scope = :current) at "/" in Shell {
  live overview = await Server.board.overview(@scope)

  <title>"Experiments"</title>
  <header>
    <hgroup>
      <h1>"Experiments"</h1>
      <p>"{locale.date(@overview.today, :full)}, in Brasília"</p>
    </hgroup>
    <a class="button primary" href="/propose"><Icon name={icons.plus}/>"Propose an experiment"</a>
  </header>
  <Figures totals={@overview.totals}/>
  if not @overview.needing_me.is_empty() { <NeedingMe listings={@overview.needing_me}/> }
  <tabs.Tabs
    id="scope"
    aria-label="Which experiments"
    items={Scope.all}
    selected={@scope}
    on.select={@scope = value}
  >
    view label(tab) { {scope_label(tab)} }
  </tabs.Tabs>
  <tabs.Panel id="scope">
    <BoardTable listings={@overview.listings} scope={@overview.scope} key={@overview.scope}/>
  </tabs.Panel>
}

view Figures(totals: Totals) {
  <dl class="stats">
    <div><dt>"Running today"</dt><dd>"{totals.running}"</dd></div>
    <div><dt>"Approved to start"</dt><dd>"{totals.scheduled}"</dd></div>
    <div><dt>"In review"</dt><dd>"{totals.in_review}"</dd></div>
    <div>
      <dt>"Clashes to settle"</dt><dd class.danger={totals.clashes > 0}>"{totals.clashes}"</dd>
    </div>
  </dl>
}

view NeedingMe(listings: List<Listing>) {
  <aside class="needing-me" aria-label="Waiting for you">
    <h2>"Waiting for you"</h2>
    <ul>
      for listing in listings key listing.experiment.number {
        <li>
          <ExperimentLink experiment={listing.experiment}/>
          match listing.experiment.stage {
            :sent_back => " was sent back by an analyst."
            :overdue => " missed its start, and needs new dates."
            else => " clashes with an approved experiment. Narrow or postpone it."
          }
        </li>
      }
    </ul>
  </aside>
}
