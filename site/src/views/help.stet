import widgets/dialog
import widgets/shortcuts
import ../rules/linkage { Hole, Linkage }
import ../state/keys
import ./mechanism { Mechanism }

const specimen = Linkage {
  crank_pivot: Hole { column: 0, row: 4 },
  rocker_pivot: Hole { column: 4, row: 5 },
  crank: 2,
  link: 5,
  rocker: 4,
  handle: 6,
  bend: :left,
}

pub view Help(on.close) {
  <dialog.Dialog class="help" aria-label="How to play" on.close={on.close()}>
    <h2 tabindex="-1" autofocus>"How to play"</h2>
    <p>"Every hat hides the same machine, with its own lengths and holes."</p>
    <svg
      viewBox="-3 -0.8 16 7.2"
      role="img"
      aria-label="The crank drives the link, which is pinned to the rocker at the elbow and goes straight on as the spoon"
    >
      <Mechanism linkage={specimen} degrees={0.0} is_spoon_full={true}/>
      <text x="0" y="5.3">"Crank"</text>
      <text x="2.3" y="0.9">"Link"</text>
      <text x="4.9" y="0.4">"Elbow"</text>
      <text x="5.9" y="3.4">"Rocker"</text>
      <text x="8.4" y="1.5">"Spoon"</text>
    </svg>
    <ol>
      <li>
        <strong>"Mark."</strong>
        " Stop the crank and pin the spot where the spoon lands. Spread your pins around the turn."
      </li>
      <li>
        <strong>"Build."</strong>
        " Change the unlocked parts until the gaps close, and compare a full turn. The spoons have to agree at every angle."
      </li>
      <li>
        <strong>"Repair."</strong>
        " Move one pivot so that the spoon reaches the mouth, and serve dinner."
      </li>
    </ol>
    <h3>"For a stubborn hat"</h3>
    <p>
      "Turn on the sight lines, which follow the hat's handle back from each mark. Change the spoon until the purple dots fall into one thin arc: the rocker pivot goes at its center. Then change the link until the yellow dots make a true circle: that's the crank."
    </p>
    <p>
      "“Back to my best try” puts your closest comparison back on the pegboard, leaving out any that a peek has shown to be wrong."
    </p>
    <h3>"Beyond the rack"</h3>
    <p>
      "Each shelf of the rack can deal a fresh hat. Or make a hat: change its parts in the workshop, tick some to hide, and wrap it up once it passes six checks. Either kind has an address that you can send to a friend."
    </p>
    <p>
      "From your first move, its game is kept in your hatbox, below the shelves, until you throw it away. Its stars don't count toward the sixty."
    </p>
    <h3>"Keys"</h3>
    <shortcuts.Sheet commands={keys.commands}/>
    <footer><button class="primary" on.click={on.close()}>"To the workbench"</button></footer>
  </dialog.Dialog>
}
