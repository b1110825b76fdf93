// The whole life of a hint, or of any other advice: when it shows, goes and comes back.
//
// - It shows from the first press of Hint. The second press reveals it, and the third uses it up.
// - It goes as soon as the marks change, and comes back if they do, as by Undo.
// - It never comes back after Start over, and nor does a hint once the player has turned to another
//   list. Game's task `follow_lists` reports each change of list.
import ./advice { Advice, advise }
import ./entry { worked_on }
import ./marks { Marks }
import ./puzzle { Puzzle }
import ./sketch { Sketch }
import ./trail { Pair }

// Advice, and the marks and open lists that it was worked out from.
pub data Help { advice: Advice, marks: Marks, open_lists: List<Pair>, is_revealed: Bool = false }

// Remembers the help that was last asked for, whether or not it's showing.
pub type Adviser { pub readonly asked: Help? = none }

pub fn Adviser.new() -> Adviser { Adviser {} }

// What it remembers is the advice for this puzzle.
pub spec fn Adviser.is_about(self, puzzle: Puzzle) -> Bool {
  if @asked is some(help) {
    advise(puzzle, help.marks, open_lists: help.open_lists) == help.advice
  }
}

pub fn Adviser.showing(self, marks: Marks) -> Help? {
  if @asked is some(help) and help.marks == marks { help } else { none }
}

// One press of the button. The third returns the advice, which is then to be followed.
pub fn Adviser.press(edit self, puzzle: Puzzle, marks: Marks, open_lists: [Pair]) -> Advice? {
  match @showing(marks) {
    none => {
      given = advise(puzzle, marks, open_lists: open_lists)
      @asked = given.map(advice => Help { advice, marks, open_lists })
    }
    some(help) if not help.is_revealed => @asked = Help { ..help, is_revealed: true }
    some(_) => return @asked.take()?.advice
  }

  none
}

// Otherwise Undo would bring the help back, along with the marks that it was for.
pub fn Adviser.start_over(edit self) { @asked = none }

// A hint that has gone is forgotten if the player is working on another list than the one that they
// asked from, or the one that "Show me" opened. A wrong mark has nothing to do with the lists.
pub fn Adviser.follow_lists(edit self, marks: Marks, open_lists: [Pair]) {
  help = @asked else return
  :hint(hint) = help.advice else return
  if help.marks == marks { return }
  sketch = Sketch.of(help.marks)
  pair = worked_on(sketch, open_lists)
  was_shown = help.is_revealed and pair == hint.meeting.pair()
  if pair != worked_on(sketch, help.open_lists) and not was_shown { @asked = none }
}
