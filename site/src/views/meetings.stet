// An entry for each two oncoming hikers, which opens to list the ways that they could have met.
import icons { Icon }
import ../advice { Advice }
import ../entry { Entry, entries }
import ../hint_wording { describe_reason }
import ../meeting { Meeting }
import ../session { Session }
import ../sketch { Sketch }
import ../trail { Pair }
import ../wording { describe_meeting, name, pair_name, way_name }
import ./party { PairQuotes }
import ./prose { Prose }

// What the player is looking at in the lists. It's no part of their marks.
pub helper lists(sketch: Sketch) {
  pub live all = entries(sketch)

  // The latest to be opened is last.
  pub var open = List<Pair>()

  pub fn toggle(pair: Pair) {
    if @open.has(pair) { @open.retain(other => other != pair) } else { @open.push(pair) }
  }

  pub fn open_for(way: Meeting) {
    if not @open.has(way.pair()) { @open.push(way.pair()) }
    @pointed = none
    @focused = none
  }

  var pointed: Meeting? = none
  var focused: Meeting? = none

  // The way whose hats are shown faintly in the grid.
  pub live previewed = if @pointed is none { @focused } else { @pointed }

  pub fn point_at(way: Meeting?) { @pointed = way }

  pub fn focus(way: Meeting?) {
    @focused = way
    if way is not none { @pointed = none }
  }

  live in_sight = @all.filter(entry => @open.has(entry.pair)).flat_map(entry => entry.ways)

  // A row that's removed isn't told that the pointer or the focus has left it.
  task forget_hidden_ways {
    restart on @in_sight

    if @pointed is some(way) and not @in_sight.has(way) { @pointed = none }
    if @focused is some(way) and not @in_sight.has(way) { @focused = none }
  }
}

pub view Meetings(edit session: Session, lists: lists, sketch: Sketch) {
  <section class="meetings" aria-labelledby="meetings-title">
    <h2 id="meetings-title">"Meetings"</h2>
    for entry in lists.all key entry.pair {
      quotes = @session.puzzle.remarks.count(remark => entry.pair.has(remark.speaker))
      <article id={id_of(entry.pair)} class="entry" tabindex="-1" style.--pair-quotes={quotes}>
        if entry.met is some(meeting) {
          <p class="met"><Prose text={describe_meeting(sketch.trail, meeting)}/></p>
        } else {
          <Ways session={edit @session} lists={lists} sketch={sketch} entry={entry}/>
        }
      </article>
    }
  </section>
}

fn id_of(pair: Pair) -> HtmlName { "entry-{pair.one}-{pair.other}" }

fn row_id(way: Meeting) -> HtmlName { "way-{way.minute}-{way.place}-{way.aside}-{way.passer}" }

// Shows a way, with as much of its list as there's room for.
pub fn scroll_to(way: Meeting) {
  Window.scroll_into_view(id_of(way.pair()))
  Window.scroll_into_view(row_id(way))
}

view Ways(edit session: Session, lists: lists, sketch: Sketch, entry: Entry) {
  live is_open = lists.open.has(entry.pair)
  live title = pair_name(sketch.trail, entry.pair, "with")
  live advice = @session.revealed()
  live struck = entry.ways.count(way => @session.marks.struck.has(way))

  // A list that's closed from partway down would leave its title scrolled away.
  fn toggle() {
    if @is_open { Window.scroll_into_view(id_of(entry.pair)) }
    lists.toggle(entry.pair)
  }

  <div class="head" class.pinned={@is_open}>
    <button class="plain opener" aria-expanded={@is_open} on.click={toggle()}>
      <Icon name={if @is_open { icons.chevron_down } else { icons.chevron_right }}/>
      <span class="title"><Prose text={@title}/></span>
      " "
      <small>
        {entry.ways.size.with_noun("way", "ways")}
        if @struck > 0 { ", {@struck} struck" }
      </small>
    </button>
    if @is_open {
      <PairQuotes session={@session} sketch={sketch} pair={entry.pair}/>
    }
  </div>
  if entry.is_impossible(@session.marks.struck) {
    <p class="impossible" role="alert">
      <Prose text="{pair_name(sketch.trail, entry.pair, "and")} can't meet: your marks leave no way."/>
    </p>
  }
  if @is_open {
    <ul aria-label={@title}>
      for way in entry.ways key way {
        <Way session={edit @session} lists={lists} sketch={sketch} way={way} advice={@advice}/>
      }
    </ul>
  }
}

view Way(edit session: Session, lists: lists, sketch: Sketch, way: Meeting, advice: Advice?) {
  live is_struck = @session.marks.struck.has(way)
  live verb = if @is_struck { "Bring back" } else { "Strike" }
  live short_name = way_name(sketch.trail, way)
  live full_name = "{@short_name} for {name(sketch.trail, way.passer)}"

  // A finger can't point, so a tap on the row gives it the focus.
  <li
    id={row_id(way)}
    class="way"
    class.struck={@is_struck}
    class.picked={advice?.way() == way}
    class.previewed={lists.previewed == way}
    tabindex="-1"
    on.mousemove={lists.point_at(way)}
    on.mouseleave={lists.point_at(none)}
    on.focusin={lists.focus(way)}
    on.focusout={lists.focus(none)}
  >
    <span class="name"><Prose text={@short_name}/></span>
    <button
      class="ghost small"
      aria-label="{@verb} {@full_name}"
      on.click={@session.toggle_strike(way)}
    >
      {@verb}
    </button>
    <button class="ghost small" aria-label="Mark {@full_name}" on.click={@session.mark_way(way)}>
      "Mark"
    </button>
    if advice?.reasons().first_where(reason => reason.way == way) is some(reason) {
      <p class="reason"><Prose text={describe_reason(sketch.trail, reason)}/></p>
    }
  </li>
}
