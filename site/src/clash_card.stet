// A clash between a trial and a rival: someone who would be caught, and where the two overlap.
import avatar { Avatar }
import icons { Icon }
import ../../share/trial { Trial }
import ../../src/clashes { Conflict }
import ./overlap_picture { OverlapPicture }
import ./parts { ExperimentLink, StageBadge }
import ./persona
import ./words

pub view ClashCard(title: Str, trial: Trial, conflict: Conflict) {
  live rival = conflict.rival
  live is_blocking = @rival.stage.is_approved()

  <article class="card clash" class.blocking={@is_blocking}>
    <header>
      <Icon name={if @is_blocking { icons.octagon_x } else { icons.triangle_alert }}/>
      <h3>
        if @is_blocking { "Blocked by " } else { "Clashes with " }
        <ExperimentLink experiment={@rival}/>
      </h3>
      <span class="row muted">{@rival.owner}<StageBadge stage={@rival.stage}/></span>
    </header>
    <Example title={title} trial={trial} conflict={conflict}/>
    <OverlapPicture mine={trial} theirs={@rival.proposal.trial} overlap={conflict.clash.overlap}/>
    <p class="caught">
      <b>"Everyone caught: "</b>
      "{words.audience(conflict.clash.overlap.audience)} · {words.period(conflict.clash.overlap.period)}"
    </p>
  </article>
}

pub view Example(title: Str, trial: Trial, conflict: Conflict) {
  live customer = conflict.clash.customer
  live theirs = conflict.rival.proposal

  <div class="example">
    <Avatar name={persona.name(@customer)}/>
    <div>
      <p>
        <b>{persona.introduction(@customer)}</b>
        " {persona.account_on(@customer, conflict.clash.day())}"
      </p>
      <ul class="both-values">
        <li class="mine"><code>{trial.value}</code>" from {title}"</li>
        <li class="theirs"><code>{@theirs.trial.value}</code>" from {@theirs.title}"</li>
      </ul>
      <a
        class="look-up"
        href="/customer?plan={@customer.plan.name}&region={@customer.region.name}&age={@customer.account_age}&bucket={@customer.bucket}&day={conflict.clash.day()}"
      >
        "See all that {persona.name(@customer)} would get"
      </a>
    </div>
  </div>
}
