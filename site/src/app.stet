import ./state/bench
import ./views/crank_controls { CrankControls }
import ./views/guest { wearer_of }
import ./views/hat_picture { HatPicture }

view Page() {
  wearer = wearer_of(bench.number)

  <main class="light">
    <header><h1>"Inside the " <em>"Soup Hat"</em></h1></header>
    <div class="workshop">
      <section>
        <hgroup><h2>{wearer.title}</h2><p>"“{wearer.complaint}”"</p></hgroup>
        <div class="frame"><HatPicture/></div>
        <CrankControls/>
      </section>
    </div>
  </main>
}
