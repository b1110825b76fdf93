// The title, and the way to other puzzles.
import icons { Icon }
import ../journal { address }
import ../level { Level }
import ../progress { PuzzleId }

pub view Masthead(id: PuzzleId) {
  <header class="masthead">
    <h1>"Passing on the Plank"</h1>
    <nav class="levels" aria-label="Levels">
      for level in Level.all {
        start = journal.progress.first_unsolved(PuzzleId { level, number: 1 })
        <a
          href={address(if level == id.level { id } else { start })}
          aria-current={if level == id.level { "page" }}
          title="{level.hikers} hikers"
        >
          {level.label}
        </a>
      }
    </nav>
    <nav class="numbers" aria-label="Puzzles">
      <Neighbor id={id.plus(-1)} label="Previous number">
        <Icon name={icons.chevron_left}/>
      </Neighbor>
      <span class="current">
        "No. {id.number}"
        if journal.progress.solved.has(id) {
          <span class="solved" role="img" aria-label="Solved"><Icon name={icons.check}/></span>
        }
      </span>
      <Neighbor id={id.plus(1)} label="Next number"><Icon name={icons.chevron_right}/></Neighbor>
    </nav>
  </header>
}

view Neighbor(id: PuzzleId?, label: Str, children: view()) {
  if id is some(other) {
    <a class="button ghost icon" href={address(other)} aria-label={label}>children()</a>
  } else {
    <button class="ghost icon" disabled aria-label={label}>children()</button>
  }
}
