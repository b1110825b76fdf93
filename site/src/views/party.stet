// The hikers, and what each of them said.
import icons { Icon }
import ../remark { Remark }
import ../session { Session }
import ../sketch { Sketch }
import ../trail { Pair }
import ../wording { name, say }
import ./art { HatIcon }
import ./layout { Landmark }
import ./prose { Prose }

pub view Party(edit session: Session, sketch: Sketch) {
  <section id={Landmark.party.id} class="party" aria-label="What the hikers said">
    for hiker, who in sketch.trail.hikers key hiker {
      <article class="hiker hat-{who.color.name}" class.chosen={hiker == @session.hiker}>
        <button
          class="plain choose"
          aria-label={who.color.label}
          aria-pressed={hiker == @session.hiker}
          on.click={@session.choose(hiker)}
        >
          <span class="portrait"><HatIcon color={who.color}/></span>
          <strong>{who.color.label}</strong>
          <small>
            if who.heading == :east { "east →" } else { "← west" }
          </small>
        </button>
        <Quotes session={@session} sketch={sketch} hiker={hiker}/>
        if @session.marks.mention(hiker) and not @session.is_solved() {
          <button
            class="ghost icon small clear"
            aria-label="Rub out {who.color.label}"
            title="Rub out {who.color.label}"
            on.click={@session.clear_hiker(hiker)}
          >
            <Icon name={icons.eraser}/>
          </button>
        }
      </article>
    }
  </section>
}

// What two hikers said, in small, to go above their list of ways.
pub view PairQuotes(session: Session, sketch: Sketch, pair: Pair) {
  <dl class="pair-quotes">
    for hiker in [pair.one, pair.other] {
      <dt><Prose text={name(sketch.trail, hiker)}/></dt>
      <dd><Quotes session={session} sketch={sketch} hiker={hiker}/></dd>
    }
  </dl>
}

view Quotes(session: Session, sketch: Sketch, hiker: Int) {
  live cited = session.cited()

  <ul>
    for at, remark in session.puzzle.remarks key at {
      if remark.speaker != hiker { continue }
      <Quote remark={remark} sketch={sketch} is_cited={@cited.has(remark)}/>
    }
  </ul>
}

view Quote(remark: Remark, sketch: Sketch, is_cited: Bool) {
  live verdict = remark.verdict(sketch)

  <li class="remark verdict-{@verdict.name}" class.cited={is_cited}>
    match @verdict {
      :yes => <span role="img" aria-label="True in the grid"><Icon name={icons.check}/></span>
      :no => <span role="img" aria-label="False in the grid"><Icon name={icons.x}/></span>
      :maybe => <span class="undecided"></span>
    }
    if is_cited { <span class="sr-only">"Highlighted: "</span> }
    <q><Prose text={say(sketch.trail, remark)}/></q>
  </li>
}

// On a phone the remarks are below the fold, so the hats and the chosen hiker's remarks stay in
// sight at the bottom of the window.
pub view Dock(edit session: Session, sketch: Sketch, ...section) {
  <section id={Landmark.dock.id} aria-label="The chosen hiker" ...>
    <div class="hats">
      for hiker, who in sketch.trail.hikers key hiker {
        <button
          class="plain hat-{who.color.name}"
          aria-label="Choose {who.color.label}"
          aria-pressed={hiker == @session.hiker}
          on.click={@session.choose(hiker)}
        >
          if who.heading == :west { "←" }
          <span class="portrait"><HatIcon color={who.color}/></span>
          if who.heading == :east { "→" }
        </button>
      }
    </div>
    <Quotes session={@session} sketch={sketch} hiker={@session.hiker}/>
  </section>
}
