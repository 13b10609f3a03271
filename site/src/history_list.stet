// An experiment's history, with a form to add a comment to it.
import avatar { Avatar }
import widgets/relative_time { RelativeTime }
import ../../share/event { Event, Revision }
import ../../share/proposal { Proposal }
import ../../src/history { Happening }
import ./words

pub view HistoryList(number: Int, happenings: List<Happening>) {
  <h2>"History"</h2>
  <ol class="history">
    for happening in happenings { <HistoryItem happening={happening}/> }
  </ol>
  <form
    class="comment"
    on.submit={
      await Server.history.comment(number, form)
      form.reset()
    }
  >
    <div>
      <textarea
        name="text"
        aria-label="Your comment"
        placeholder="Ask a question, or suggest a way to share"
        required
      ></textarea>
    </div>
    <button>"Comment"</button>
  </form>
}

view HistoryItem(happening: Happening) {
  <li>
    <Avatar name={happening.author}/>
    <div>
      <p>
        <span class="deed"><b>{happening.author}</b>" {deed(happening.event)}"</span>
        <small><RelativeTime at={happening.at} is_past={true}/></small>
      </p>
      match happening.event {
        :sent_back(text) | :commented(text) => <blockquote class="written">{text}</blockquote>
        :edited(revision) => <Differences revision={revision}/>
        else => {}
      }
    </div>
  </li>
}

fn deed(event: Event) -> Str {
  match event {
    :proposed => "proposed it"
    :edited(Revision { effect: :unapproved, .. }) => "edited it"
    :edited(Revision { effect: :keeps_approval, .. }) => "edited it, and it kept its approval"
    :edited(Revision { effect: :loses_approval, .. }) => "edited it, and it lost its approval"
    :approved => "approved it"
    :sent_back(_) => "sent it back"
    :resubmitted => "asked for review again"
    :withdrawn => "withdrew it"
    :commented(_) => "commented"
  }
}

view Differences(revision: Revision) {
  live before = described(revision.was)
  live after = described(revision.now)

  <ul class="differences">
    for i, (label, was) in @before key i {
      now = @after[i].1
      if was != now {
        <li>"{label}: " <del>{was}</del> " → " <ins>{now}</ins></li>
      }
    }
  </ul>
}

fn described(proposal: Proposal) -> List<(Text, Text)> {
  trial = proposal.trial
  [
    ("Title", proposal.title),
    ("Setting", trial.setting),
    ("Value", trial.value),
    ("Plans", words.plans(trial.audience.plans)),
    ("Regions", words.regions(trial.audience.regions)),
    ("Ages", words.ages(trial.audience.ages)),
    ("Buckets", words.split(trial.buckets)),
    ("Dates", words.period(trial.period)),
    ("Hypothesis", if proposal.hypothesis.is_blank() { "None" } else { proposal.hypothesis }),
  ]
}
