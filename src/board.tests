import server/scenarios { wait }
import ./company { company }
import ./main { play }

test "a clash is counted until its last shared day has passed" with scenarios {
  play(() => {
    ana = company().ana
    board = ana.send(Server.board.overview(:current))
    expect board.totals == Totals { running: 1, scheduled: 2, in_review: 4, clashes: 3 }
    expect board.listings.map(it => (it.experiment.number, it.clashes, it.blockers)) == [
      (1, 1, 0), (2, 2, 2), (3, 1, 0), (4, 0, 0), (5, 0, 0), (7, 1, 0), (8, 1, 0), (9, 0, 0),
      (10, 0, 0),
    ]

    wait(16 * 24h)  // It's March 21, which is the green button's last day.
    expect ana.send(Server.board.overview(:current)).totals.clashes == 3
    wait(24h)
    expect ana.send(Server.board.overview(:current)).totals.clashes == 2
  })
}
