// The first screen lists every experiment.
import ../../src/board
import ./layout { Layout }

view BoardScreen() at "/" in Layout {
  live overview = await Server.board.overview(:current)

  <header>
    <h1>"Experiments"</h1>
    <button on.click={Server.sign_out("/")}>"Sign out"</button>
  </header>
  <ul class="list">
    for listing in @overview.listings key listing.experiment.number {
      <li>{listing.experiment.proposal.title}</li>
    }
  </ul>
}
