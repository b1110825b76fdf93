# Passing on the Plank

A logic puzzle. Some hikers crossed a cliff walkway that's one person wide, from both ends at once. From their remarks, such as "I waited twice" or "I met the red hat second", fill in a grid of places against minutes to show where everyone was. The finished grid plays back as a nervous little crossing.

Choose a hiker, and press a cell to put their hat there, or drag out a route with the mouse. A drag counts once it's let go, and Escape abandons it. Whatever follows from your hats is filled in for you. Under **Meetings**, open two hikers' list of the ways that they could have met, and strike ways out or mark one. **Hint** uses the earliest meeting that your marks can settle. It first names a meeting to think about, then shows the reasoning, and then marks it. There are three levels, for three, four and five hikers. A level and a number always make the same puzzle, so its address can be shared. Your marks are kept in the browser.

    stet run --watch     # serves it at http://127.0.0.1:8080
    stet test            # runs the tests, some of them in Chromium
    stet test --scripts  # also looks at the built page in forced colors, with Python 3
    stet prove           # proves the claims
    stet release         # writes the site to site/dist

It's written in Stet, whose pages are experimental. It has only been tried in Chromium.

## The rules
- Each minute, a hiker steps one place forward or waits. Nobody ever steps backward, and everyone is across by the last minute.
- A plank holds one person, and so does a niche. Whoever waits at a niche stands in it.
- Two hikers pass only when one of them is in a niche. That goes for overtaking too.
- Whichever lists are open, each hint uses the earliest meeting that the player's current marks can settle. Marks are hats and strikes.
- Whichever lists are open, hints from right marks are true and lead to the answer.
- Hint never says that right marks can't settle a meeting. Its count of ways is exact, and it says that the count takes one hiker at a time.
- With the player's hats, each reason in a hint is enough by itself to rule its way out. While the hats are right, a missing meeting's true way is always listed, and is never given a reason.
- A level and a number always make the same puzzle.

The brief leaves some things open, and these are the readings that were chosen.
- **The ends** hold any number of hikers who head the same way, but nobody passes there. So every two oncoming hikers meet exactly once, at a niche.
- **A wait** in a remark is a minute spent still on a plank or in a niche. Time at the ends doesn't count. Only oncoming hikers **meet**.
- **A way** to meet is a minute, a niche and who stood aside. Every two oncoming hikers have an entry, which lists the ways that their own hats leave room for, whatever the remarks say. They go by minute, then from the west, then with the eastbound hiker aside first. If no unstruck way is left, the entry warns that the two can't meet. Once the grid shows their meeting, it just says how they met, and their strikes count for nothing.
- **Strikes** are saved and shared between tabs as hats are, and are cleared by Start over or by rubbing out either hiker. One is kept while hats hide its way. Marking a way puts in its four hats and lifts any strike on it. Striking, bringing back and marking are each one step for Undo. The filled-in hats, the dots, the ticks on remarks and solving go by hats alone.
- **Faint hats** show the way that was last pointed at, tapped or focused. A hint's hats give way to them meanwhile.
- **Marks settle a meeting** when just one unstruck way suits both hikers. Each is considered alone, against the remarks and everyone's hats. A way suits a hiker if they have a route through it that breaks no rule with a hat that the grid shows, leaves them a way to meet each oncoming hiker, and leaves each remark about them possible. Who was met first is judged from the earliest and latest minute that each meeting could have.
- **Hints take one hiker at a time, and a strike counts only in its own list.** They don't follow two routes at once, carry a list's last unstruck way over to another list, or use the fact that a hiker can't meet two others in one minute. A player who does may settle an earlier meeting than the hint's.
- **The list that's being worked on** is the one that was opened last, by the player or by Show me, of those that are still open and whose meeting is missing from the grid. A list that's already open keeps its turn when Show me points into it. All lists are closed after a reload.
- **That list gets the hint** only when the marks settle it and settle no earlier meeting, so it wins a tie. If they settle it but an earlier meeting wins, the first press names its two hikers and says that they can be settled too, with no count. The same message goes on to the hint that would be given with no list open, and Show me and Mark it follow that.
- **If the marks don't settle that list,** the first press names its two hikers and says that, taking one hiker at a time, so many unstruck ways still suit them both, without saying which. The same message goes on to the earliest meeting, and Show me and Mark it follow that.
- **Opening or closing a list** doesn't change a hint that's showing, or its words. A hint that has gone shows again if its marks come back, as by Undo, unless the player has turned to another list.
- **After Start over,** no hint shows until the player asks for one, even if they undo it.
- **An open list** keeps its title and its two hikers' remarks in sight above its ways, and they never cover a way that the keyboard moves to. They take at most half of the window's height, so in a very low window the remarks scroll by themselves.
- **A highlighted remark** stands out in forced colors too, and a screen reader says "Highlighted" before it, wherever it's shown. The dots, a hint's cells and way, and cells that break a rule also show in forced colors.
- **A warning** is in sight without scrolling: why a tap was refused, that it rubbed out other hats, or that the marks break a rule or rule out a remark. While the message isn't wholly in the window, a copy floats over the picture, or at the top of the window once that has scrolled away. If it would cover the cell that was pressed, it moves down to the chosen hiker's remarks. Below the grid, it's at the bottom of the window. It never moves the grid.
- **On a phone, the playback's caption and Stop** come under the grid, and stay in sight with the picture.
- **Show me** opens a missing meeting's list, and gives every other unstruck way a reason, without striking it. A reason names a hiker whom the way doesn't suit, quotes highlighted remarks with none to spare, and says who is in the way or can't be met, if it rests on that. A hint and its reasons go as soon as a hat or a strike changes.
- **Once every meeting is in the grid,** a hint goes back to the earliest meeting that has a gap on the way to it or on from it which can be filled.
- **A wrong mark** could settle a meeting that never happened, so it's pointed out in place of a hint or a count, whichever lists are open. Wrong hats come first, and then the earliest strike on a missing meeting's true way, which **Rub it out** lifts alone. That's the only use that Hint makes of the answer.

## What's proved
The proofs are about the rules' code, for any walkway and any number of hikers. They don't show that it never panics or always ends. They also stop at three things, which are only tested:

- **The page.** That's what it draws and how it's worded, and that it hands the rules the right things: the cell or way that was pressed, the puzzle's own walkway, and the open lists in the order that they were opened.
- **The search** for whether a way suits one hiker. Below, "suits", "settle" and "enough" mean by that search. So it isn't proved that a hint is true, or that right marks always get one.
- **Judging a remark in a partly filled grid,** which the search relies on.

These are proved:

- **The rules** (promises.stet). In any crossing that's accepted as solved, everyone gets across, nobody steps backward or takes two steps in a minute, and no niche or plank holds two people. Two hikers who change order were together at a niche with just one of them in it, and every two oncoming hikers meet exactly once. Any routes that keep the rules are accepted. A full grid is checked against the rules each time, and it's that check which is proved.
- **Hats** (marks.stet, stroke.stet, sketch.stet). The player's hats never have a hiker going backward. A new hat or a drag only rubs out hats that can't be joined to those it leaves. The cells that stay open to a hiker are just those that their hats leave room for, and any crossing can be marked in full. A grid that's rebuilt from the hats and strikes that it had loses none and gains none. Rebuilding one from a damaged save is only tested.
- **Lists** (entry.stet). Every two oncoming hikers have an entry. It gives their meeting if the grid shows it, and otherwise just the ways that their hats leave room for. While the hats are right, a missing meeting's true way is among them. The order and the warning are only tested.
- **Strikes** (marks.stet, session.stet). Striking a way or bringing it back changes that one strike, and no hat. Marking a listed way adds just its four hats, and lifts just its own strike. Rubbing out a hiker takes just their hats and the strikes on their meetings. Putting in one hat or taking one out changes no strike. The last three are proved of the changes themselves, and not of the presses that make them, or of a drag.
- **Remarks** (truth.stet, proofs/remark.stet, puzzle.stet). In a full grid that keeps the rules, each remark is judged true or false by what it means. All of a puzzle's remarks are true of its answer.
- **Solving** (session.stet). With no drag under way, a grid is solved just when its hats leave one crossing, which keeps the rules and makes every remark true.
- **Wrong marks** (hint.stet). Hint points out a wrong hat just when one is off the answer. Failing that, it points out the earliest strike on a missing meeting's true way, if there is one. **Rub it out** takes only wrong hats, or that one strike.
- **Which hint** (meeting.stet, entry.stet, deduce.stet, hint.stet, session.stet). This is for when no mark is wrong and a meeting is missing from the grid. There's a hint just when the marks settle a missing meeting, and whichever lists are open, the hint that the page is given is about one that they settle, and none that they settle is earlier. If they settle the list that's being worked on and nothing earlier, it's about that. Otherwise it's the hint that would be given with no list open, and it notes that the list can be settled too just when that's so. Which gap is hinted once every meeting is in is only tested.
- **The count of ways** (deduce.stet, hint.stet). A hint gives a count just when the marks don't settle the list that's being worked on. It counts exactly the unstruck ways that suit both hikers.
- **What a hint does** (hint.stet, session.stet, status.stet). A hint that's showing is for the marks as they stand, and the lists that were open at its first press. Its highlighted remarks are enough by themselves. The marks only change at the third press: **Mark it** adds just the meeting's four hats, or one for a gap, and keeps all of the player's own marks. Start over leaves no mark, and no hint showing. That Undo can't then bring one back is only tested.
- **Reasons** (reason.stet, hint.stet). Every other unstruck way in the hint's list has a reason, and no other way has. A reason is about one of the two hikers, and quotes only highlighted remarks. With the player's hats, the remarks that it quotes and the hikers that it names are enough to rule its way out.
- **Where a warning floats** (warning_place.stet). Over the grid, the place that's worked out for it is clear of the pressed cell. It's also in the window and above the chosen hiker's remarks, if there's room there for that cell and two warnings. Measuring the page, and whether it floats at all, are only tested.

## What's only tested
- **A level and a number always make the same puzzle.** 274 are pinned in puzzle.tests, and the page is checked against two from each level.
- **A puzzle has exactly one answer.** A separate, exhaustive search confirms that for 250 puzzles.
- **What marks can settle.** It's compared on 124 puzzles with plain_reasoning.tests, which lists every route. The two have to agree on what isn't settled too.
- **Hints are true, and lead to the answer** from marks that are right. On 81 puzzles, with strikes and without, each hint on the way is also checked by that plain reasoning: with no list open it's the earliest, even once the meetings are all in, each of its reasons is enough by itself, and it highlights no remark that it could do without. They're played again with lists open at random, where the plain reasoning checks that it's still the earliest, and says which meeting it should be about, and how many ways it should count. None of those hints may say that the player can't settle something.
- **The true way is never given a reason, and a reason has no remark to spare.** That's checked by the plain reasoning for every listed way of those 81 puzzles. A reason's words are only tested too.
- **A partly filled grid never misjudges a remark.** That's compared with a plain reading of each kind, on every crossing of a small walkway, and on 150 of each level's size.
- **The playback** has everyone where the grid says on each minute, and nobody goes backward or walks through anyone in between, on 60 crossings of each level's size. Its clock and caption are for the minute that the picture is nearest to.
- **All that the page does and shows:** which marks a press or a drag makes, undo, the keys, warnings, the lists with their faint hats and the remarks above them, hints and when they come back, the picture, the playback, links, saving, two tabs and a phone's layout. That warnings and the playback are in sight is tried in four small windows. Tests have no worker, so in them the page makes its puzzle by itself.
- **Forced colors.** test/forced_colors.py has Chromium emulate them, and compares pictures of the built page with and without each of its states. No real screen reader has been tried.

## The code
It's all in site/src. The views are in views/, and only they, app.stet and journal.stet have any state.

| Files | What they have |
|-|-|
| trail, crossing, promises | The walkway, its rules, and what's proved of them |
| marks, sketch, verdict, meeting, remark | What a partly filled grid does and doesn't say |
| truth, proofs/remark | What each remark means, and the proof that it's judged so |
| entry | The list of ways for each two oncoming hikers, and which one is being worked on |
| deduce, reason, hint | The reasoning, why a way is ruled out, and the choice of hint |
| level, invent, puzzle | Making a crossing, and just enough remarks to find it by |
| session, stroke, status, commands, progress, journal | A player's go, and what's saved |
| wording, hint_wording, story, pose, warning_place | The words, the hikers' movements, and where a warning floats |

Any change to how puzzles are made changes what each number means, for links and saved marks too. That includes what deduce can settle and how a partly filled grid is judged, when nothing is struck or waived, since those choose the remarks. If a pinned puzzle changes, undo the change, and don't pin the new one.

The page uses Stet's look, icons, dialog, shortcuts and extra/undo. It leaves out extra/data_table and its grid, which are for records to sort and edit as text, where this grid is a board with routes drawn across it. The lists of ways leave out extra/data_table too, since their order is fixed and there's nothing to sort or filter, and extra/tree_view, since nothing in them is selected or nested. It leaves out tabs, since the levels are links with addresses of their own, and toasts, since a warning has to stay for as long as its cause does. The warning's copy leaves out widgets/floating, which would put it beside the pressed cell, over the cells that are wanted next.
