// The rules, and how to work the page.
import widgets/dialog
import widgets/shortcuts
import ../commands { commands_for }
import ../trail { Trail }
import ./art { HatShape }

pub view Rules() {
  <div class="rules">
    <ul>
      <li>
        "Each minute, a hiker " <b>"steps forward or waits"</b> ". Nobody ever steps backward."
      </li>
      <li>
        "A plank holds one person, and so does a niche. Whoever waits at a niche "
        <b>"stands in it"</b>
        "."
      </li>
      <li>
        "Two hikers " <b>"pass only when one is in a niche"</b> ", and never at the two ends."
      </li>
      <li>
        "In a remark, a "
        <b>"wait"</b>
        " is a minute spent still on the walkway, and only oncoming hikers "
        <b>"meet"</b> "."
      </li>
    </ul>
    <Example/>
  </div>
}

// Three places by four minutes, with a niche in the middle.
view Example() {
  <figure>
    <svg viewBox="0 0 132 120" role="img" aria-label="A pass, as it looks in the grid">
      <rect class="paper" width="132" height="120" rx="6"/>
      <rect class="niche" x="38" width="56" height="120"/>
      <path class="lines" d="M0 30 H132 M0 60 H132 M0 90 H132 M38 0 V120 M94 0 V120"/>
      <path class="track hat-red" d="M19 15 L66 45 L53 75 L113 105"/>
      <path class="track hat-blue" d="M113 45 L80 75 L19 105"/>
      <path class="hollow" d="M40 88 V76 C40 58 66 58 66 76 V88 Z"/>
      for (x, y) in [(19, 21), (66, 51), (53, 83), (113, 111)] key y {
        <g transform="translate({x} {y}) scale(0.85)"><HatShape color={:red}/></g>
      }
      for (x, y) in [(113, 51), (80, 82), (19, 111)] key y {
        <g transform="translate({x} {y}) scale(-0.85 0.85)"><HatShape color={:blue}/></g>
      }
    </svg>
    <figcaption>"Red arrives first and waits for Blue."</figcaption>
  </figure>
}

pub view HowToPlay(trail: Trail, on.close) {
  <dialog.Dialog class="how" aria-label="How to play" on.close={on.close()}>
    <h2 tabindex="-1" autofocus>"How to play"</h2>
    <p>
      "Each column is a place on the walkway, and each row is a minute. Work out from the remarks where everyone was. They're all true, and only one crossing fits them."
    </p>
    <Rules/>
    <h3>"Marking the grid"</h3>
    <p>
      "Choose a hiker, and press a cell to put their hat there or take it out. With a mouse, you can drag out a whole route. Smaller hats are filled in for you, wherever your marks leave only one way. On a keyboard, move round the grid with the arrows, and mark with the space bar."
    </p>
    <h3>"Working out a meeting"</h3>
    <p>
      "Under Meetings, open two hikers' list to see each way that their hats still let them meet: the minute, the niche and who stood aside. Point at a way to see it in the grid. Strike out those that can't be right, and mark the one that is."
    </p>
    <h3>"Hints"</h3>
    <p>
      "Hint always uses the earliest meeting that your marks can settle. The list that you opened last gets the hint if your marks settle it and nothing earlier. Otherwise Hint first says that it can be settled too, or how many ways still suit both hikers."
    </p>
    <p>
      "You may be able to settle more than Hint does, since it has two limits. Hint takes one hiker at a time, and never follows two routes together. And a strike counts only in its own list, so if just one way is left there, mark it to help with the others."
    </p>
    <shortcuts.Sheet class="keys" commands={commands_for(trail)}/>
    <footer><button class="primary" on.click={on.close()}>"Back to the walkway"</button></footer>
  </dialog.Dialog>
}
