// The first screen lists every experiment.
import ./layout { Layout }
import ../../src/experiments

view BoardScreen() at "/" in Layout {
  live proposals = await Server.experiments.list()

  <header>
    <h1>"Experiments"</h1>
    <button on.click={Server.sign_out("/")}>"Sign out"</button>
  </header>
  <ul class="list">
    for i, proposal in @proposals key i { <li>{proposal.title}</li> }
  </ul>
}
