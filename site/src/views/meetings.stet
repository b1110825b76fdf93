// An entry for each two oncoming hikers, which opens to list the ways that they could have met.
import icons { Icon }
import ../entry { Entry, entries }
import ../hint_wording { describe_meeting, pair_name, way_name }
import ../meeting { Meeting }
import ../sketch { Sketch }
import ./party { Prose }

// What the player is looking at in the lists. It's no part of their marks.
pub helper lists(sketch: Sketch) {
  pub live all = entries(sketch)
  pub var open = List<(Int, Int)>()

  pub fn toggle(pair: (Int, Int)) {
    if @open.has(pair) { @open.retain(other => other != pair) } else { @open.push(pair) }
  }
}

pub view Meetings(lists: lists, sketch: Sketch) {
  <section class="meetings" aria-labelledby="meetings-title">
    <h2 id="meetings-title">"Meetings"</h2>
    for entry in lists.all key entry.pair {
      <article id={id_of(entry.pair)} class="entry" tabindex="-1">
        if entry.met is some(meeting) {
          <p class="met"><Prose text={describe_meeting(sketch.trail, meeting)}/></p>
        } else {
          <Ways lists={lists} sketch={sketch} entry={entry}/>
        }
      </article>
    }
  </section>
}

fn id_of(pair: (Int, Int)) -> HtmlName { "entry-{pair.0}-{pair.1}" }

view Ways(lists: lists, sketch: Sketch, entry: Entry) {
  live is_open = lists.open.has(entry.pair)
  live title = pair_name(sketch.trail, entry.pair, "with")

  <button class="plain opener" aria-expanded={@is_open} on.click={lists.toggle(entry.pair)}>
    <Icon name={if @is_open { icons.chevron_down } else { icons.chevron_right }}/>
    <span class="title"><Prose text={@title}/></span>
    " "
    <small>{entry.ways.size.with_noun("way", "ways")}</small>
  </button>
  if @is_open {
    <ul aria-label={@title}>
      for way in entry.ways key way { <Way sketch={sketch} way={way}/> }
    </ul>
  }
}

view Way(sketch: Sketch, way: Meeting) {
  <li class="way">
    <span class="name"><Prose text={way_name(sketch.trail, way)}/></span>
  </li>
}
