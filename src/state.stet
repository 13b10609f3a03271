// What the server saves, and the rules that it follows. Rows are held in memory, and each change is
// synced to a log on disk before the reply is sent.
import server/members
import server/saved_state
import server/store
import ../share/proposal { Proposal, Status }
import ./roles { Role }

// A form shows the message that follows each `where`.
pub type UserName = Text
  where not it.is_blank() and it.char_count() <= 100, "Enter a name of up to 100 characters."

pub data Experiment { owner_id: Text, proposal: Proposal, status: Status = :waiting }

// No table is private, since everyone who is signed in may see every row.
pub type State {
  // By user id. Show these to others, and not email addresses.
  pub names: store.Table<Text, UserName> = store.Table(),
  pub experiments: store.Table<Int, Experiment> = store.Table(),  // by number, from 1
}

pub State is store.Tables

pub const database = saved_state.Database<State>.new()

// Users sign in with an email address that they've shown is theirs. Their session is in a cookie.
pub const store_options: saved_state.Options = saved_state.Options {
  members: members.Options {
    token_transport: :cookie,
    names: :confirmed_emails,
    // So that an admin who leaves can be removed by another. Any admin can then demote or disable
    // the rest, so say that in your README.
    top_role: Role.admin.rank(),
  },
}

pub State is saved_state.Stored {
  keeps_members = true
  keeps_jobs = true
  staff_role = Role.analyst.rank()  // The lowest rank for an export that takes `Staff`.

  // This runs after every change, whichever mutation, job or sign-up made it. If a rule is broken,
  // nothing is saved.
  fn rules(before: State, after: State, edit tx: saved_state.Tx) {
    State { names, experiments } = after

    only_own_name = names.all_changes(before.names, (member_id, _, _) => member_id == tx.user_id)
    tx.guard_rule(
      "only staff can set someone else's name",
      only_own_name or tx.role >= Role.analyst.rank(),
    )

    only_owner_edits = experiments.all_changes(before.experiments, (_, was, now) => {
      saved = now else return false
      previous = was else return saved.owner_id == tx.user_id
      is_same = saved.proposal == previous.proposal
        and (saved.status is :withdrawn) == (previous.status is :withdrawn)
      saved.owner_id == previous.owner_id and (is_same or saved.owner_id == tx.user_id)
    })

    kept_owners =
      tx.keeps_rule("only its owner can propose, edit or withdraw an experiment", only_owner_edits)
    proved require kept_owners
  }
}
