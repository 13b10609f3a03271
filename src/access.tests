import calls { Edit }
import server/access_test { Customer }
import server/scenarios { Reply, anonymous }
import server/two_worlds
import ../share/audience { Plan, Region }
import ../share/proposal { Proposal }
import ../share/samples { days, during, green_button, in_buckets, march, orange_button, split }
import ./account
import ./clashes
import ./experiments
import ./helpers/requests { revise_to, standing, version }
import ./helpers/users { id_of, invited, signed_in }
import ./history
import ./lookup
import ./main { play }
import ./people
import ./reviews

// This fails if a user can see or change what's another's, or use what's only for staff. It finds
// each export by itself. What the app is meant to share is listed here.
test "each route keeps users apart" with scenarios {
  set_time_limit(5m)
  access_test.run(play, set_up_users, [
    :shared("/_calls/account/join"),
    :shared("/_calls/reset/*"),
    :shared("/_calls/board/*"),
    :shared("/_calls/calendar/*"),
    :shared("/_calls/clashes/*"),
    :shared("/_calls/experiments/one"),
    :shared("/_calls/experiments/groundwork"),
    :shared("/_calls/history/*"),
    :shared("/_calls/lookup/*"),
  ])
}

// The test above lets a `:shared` route send anything. This one plays a scene twice, changing only
// a secret, and fails if any route then sends an outsider something different.
test "only staff can tell what a member's email address is" with scenarios {
  set_time_limit(5m)
  two_worlds.run(play, worlds => {
    (admin, bo) = (signed_in("admin"), invited("bo"))
    _ = worlds.secretly_either(
      owner: admin,
      outsiders: [bo, anonymous()],
      () => admin.post_call(Server.people.invite("Ann", "ann@example.com", :member)),
      () => admin.post_call(Server.people.invite("Ann", "amy@example.com", :member)),
    )

    // The test can't make up an edit.
    unchanged = Edit.of(green_button(), green_button())
    for outsider in [bo, anonymous()] {
      _ = outsider.post_call(Server.experiments.revise(standing(1, :waiting), unchanged))
    }
  })
}

// An analyst called Ann, with this address, leaves her name everywhere that a colleague's can be.
fn ann_takes_part(address: Str, others_number: Int) -> Reply {
  ann = invited(address, role: :analyst, full_name: "Ann")
  own = ann.send(Server.experiments.propose(orange_button()))
  revise_to(ann, own, during(orange_button(), days(15, 27)))
  ann.send(Server.reviews.send_back(version(others_number), "Not yet"))
  ann.post_call(Server.history.comment(others_number, "Ask me why"))
}

test "nor does an address show in what its owner proposes, decides or writes" with scenarios {
  set_time_limit(5m)

  // The test would sign in with the scene's own password, so the scene makes a guess for it.
  two_worlds.run(play, except: ["POST /_calls/account/sign_in"], worlds => {
    (admin, bo) = (signed_in("admin"), invited("bo"))
    number = bo.send(Server.experiments.propose(green_button()))
    _ = worlds.secretly_either(
      owner: admin,
      outsiders: [bo, anonymous()],
      () => ann_takes_part("ann", number),
      () => ann_takes_part("amy", number),
    )
    _ = anonymous().post_call(Server.account.sign_in("ann@example.com", "a-wild-guess"))
    caught = audience.Customer { plan: :plus, region: :sudeste, account_age: 60 }
    for outsider in [bo, anonymous()] {
      _ = outsider.post_call(Server.lookup.for_customer(caught, march(15)))
    }
  })
}

// List what a lower role may use after `except`, so that a route that's added later is refused too.
const only_for_admins = """
  /_calls/people/* except /_calls/people/list /_calls/people/withdraw /_calls/people/set_disabled
  """

const only_for_members = """
  /_calls/* except /_calls/account/join /_calls/account/sign_in /_calls/reset/* /_calls/session
  /_calls/sign_out
  """

// This is called for each of two users, on one server. If the test can't make an export work, it
// prints a line to add here, and a release waits for that.
fn set_up_users(name: Str) -> Customer {
  (user, signed_out, admin) = (invited(name), invited("old-{name}"), signed_in("admin"))
  expect signed_out.post("/_calls/sign_out", "").status() == 204
  (clerk, leaver) = (invited("clerk-{name}", :analyst), invited("left-{name}", :analyst))
  leaver_id = id_of(admin, "left-{name}")
  number = user.send(Server.experiments.propose(Proposal { ..green_button(), title: "By {name}" }))
  clerk.send(Server.reviews.send_back(version(number), "Not yet"))
  user.send(Server.experiments.resubmit(version(number, revision: 2)))
  clerk.send(Server.reviews.approve(version(number, revision: 3)))
  revise_to(user, number, Proposal { ..green_button(), title: "Edited by {name}" })

  // The test can't make up an edit to another plan or region, so this sends one for each.
  for i, region in Region.all {
    var moved = Proposal { ..green_button(), title: "Moved by {name}" }
    moved.trial.audience.plans = [Plan.all[i % Plan.all.size]]
    moved.trial.audience.regions = [region]
    revise_to(user, number, moved)
  }

  // Nor can it make up a control that's clear of its trial.
  controlled = in_buckets(orange_button(), split((0, 9), control: (10, 19)))
  _ = user.send(Server.clashes.preview(none, controlled.trial))
  second = user.send(Server.experiments.propose(controlled))
  revise_to(user, second, in_buckets(controlled, split((0, 9), control: (20, 29))))

  Customer {
    people: [user],
    staff: [copy admin, copy clerk],  // They may see every user's data.
    staff_only: ["/_calls/people/*", "/_calls/reviews/*"],
    refused: [(signed_out, only_for_members), (clerk, only_for_admins)],
    leavers: [(leaver, admin.new_call(Server.people.set_disabled(leaver_id, true)))],
  }
}
