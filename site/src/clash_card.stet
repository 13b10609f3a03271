// A clash between a trial and a rival: someone who would be caught, and where the two overlap.
import avatar { Avatar }
import icons { Icon }
import ../../share/buckets { Bucket }
import ../../share/trial { Trial }
import ../../src/clashes { Conflict }
import ./overlap_picture { OverlapPicture, Titles }
import ./parts { ExperimentLink, StageBadge }
import ./persona
import ./words

pub view ClashCard(title: Str, trial: Trial, conflict: Conflict) {
  live rival = conflict.rival
  live overlap = conflict.clash.overlap
  live is_blocking = @rival.stage.blocks_rivals()

  <article class="card clash" class.blocking={@is_blocking}>
    <header>
      <Icon name={if @is_blocking { icons.octagon_x } else { icons.triangle_alert }}/>
      <h3>
        if @is_blocking { "Blocked by " } else { "Clashes with " }
        <ExperimentLink experiment={@rival}/>
      </h3>
      <span class="row muted">{@rival.owner}<StageBadge stage={@rival.stage}/></span>
    </header>
    <Example title={title} trial={trial} conflict={conflict}/>
    <OverlapPicture
      titles={Titles { mine: title, theirs: @rival.proposal.title }}
      mine={trial}
      theirs={@rival.proposal.trial}
      overlap={@overlap}
    />
    <p class="caught">
      <b>"Everyone caught: "</b>
      "{words.audience(@overlap.audience)} · {words.stretches(@overlap.buckets)} · {words.period(@overlap.period)}"
    </p>
  </article>
}

pub view Example(title: Str, trial: Trial, conflict: Conflict) {
  live customer = conflict.clash.customer
  live theirs = conflict.rival.proposal

  <div class="example">
    <Avatar name={persona.name(@customer)}/>
    <div>
      <p>
        <b>{persona.introduction(@customer)}</b>
        " {persona.account_on(@customer, conflict.clash.day())}"
      </p>
      <ul class="both-values">
        <li class="mine"><Given title={title} trial={trial} bucket={@customer.bucket}/></li>
        <li class="theirs">
          <Given title={@theirs.title} trial={@theirs.trial} bucket={@customer.bucket}/>
        </li>
      </ul>
      <a
        class="look-up"
        href="/customer?plan={@customer.plan.name}&region={@customer.region.name}&age={@customer.account_age}&bucket={@customer.bucket}&day={conflict.clash.day()}"
      >
        "See all that {persona.name(@customer)} would get"
      </a>
    </div>
  </div>
}

// What an experiment gives a customer who is in one of its groups.
view Given(title: Str, trial: Trial, bucket: Bucket) {
  if trial.buckets.group_of(bucket) == :control {
    <i>"the usual value"</i>" from the control group of {title}"
  } else {
    <code>{trial.value}</code>" from {title}"
  }
}
