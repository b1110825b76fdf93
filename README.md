# Passing on the Plank

A logic puzzle. Some hikers crossed a cliff walkway that's one person wide, from both ends at once. From their remarks, such as "I waited twice" or "I met the red hat second", fill in a grid of places against minutes to show where everyone was. The finished grid plays back as a nervous little crossing.

Choose a hiker, and press a cell to put their hat there, or drag out a route with the mouse. Whatever follows from your marks is filled in for you. **Hint** first names a meeting to think about, then shows the reasoning, and then marks it. There are three levels, for three, four and five hikers. A level and a number always make the same puzzle, so its address can be shared. Your marks are kept in the browser.

    stet run --watch    # serves it at http://127.0.0.1:8080
    stet test           # runs the tests, some of them in Chromium
    stet prove          # proves the claims
    stet release        # writes the site to site/dist

It's written in Stet, whose pages are experimental. It has only been tried in Chromium.

## The rules
- Each minute, a hiker steps one place forward or waits. Nobody ever steps backward, and everyone is across by the last minute.
- A plank holds one person, and so does a niche. Whoever waits at a niche stands in it.
- Two hikers pass only when one of them is in a niche. That goes for overtaking too.
- Each hint uses the earliest meeting that the player's current marks can settle.

The brief leaves some things open, and these are the readings that were chosen.
- **The ends** hold any number of hikers who head the same way, but nobody passes there. So every two oncoming hikers meet exactly once, at a niche.
- **A wait** in a remark is a minute spent still on a plank or in a niche. Time at the ends doesn't count. Only oncoming hikers **meet**.
- **Marks settle a meeting** when just one place, minute and choice of who stood aside suits both hikers. Each is considered alone, against the remarks and everyone's marks. A cleverer player may see further than that.
- **Once every meeting is in the grid,** a hint goes back to the earliest meeting that has a gap on the way to it or on from it which can be filled.
- **A wrong mark** could settle a meeting that never happened, so it's pointed out in place of a hint. That's the only use that Hint makes of the answer.

## What's proved
- In any crossing that the page accepts as solved or plays back, nobody steps backward or takes two steps in a minute, no niche or plank holds two people, and two hikers who change order were together at a niche with just one of them in it. The rules never refuse such a pass (promises.stet). A full grid is checked against the rules each time, and it's that check which is proved.
- No set of the player's marks has a hiker going backward, and a new mark keeps every older one that it can be joined to (marks.stet).
- A grid only counts as solved if every remark is judged true of it (session.stet). The judging is only tested.
- When no mark is wrong and a meeting is missing from the grid, a hint gives a meeting that has been settled, and no missing meeting that can be settled is earlier. If any can be, there is a hint (hint.stet). Whether a meeting can be settled is worked out by code that's only tested.

## What's only tested
- Remarks are judged rightly. They're compared with a plain reading of each kind, on every crossing of a small walkway.
- A puzzle has exactly one answer. A separate, exhaustive search confirms that for 50 puzzles.
- Hints are true, and lead to the answer from marks that are right, on 40 puzzles.
- All that the page does and shows: marking, dragging, undo, warnings, hints, the picture, the playback, links, saving, two tabs and a phone's layout.

## The code
It's all in site/src. The views are in views/, and only they, app.stet and journal.stet have any state.

| Files | What they have |
|-|-|
| trail, crossing, promises | The walkway, its rules, and what's proved of them |
| marks, sketch, verdict, meeting, remark | What a partly filled grid does and doesn't say |
| deduce, hint | The reasoning, and the choice of hint |
| level, invent, puzzle | Making a crossing, and just enough remarks to find it by |
| session, stroke, status, commands, progress, journal | A player's go, and what's saved |
| wording, hint_wording, story, pose | The words, and the hikers' movements |

Any change to how puzzles are made changes what each number means, for links and saved marks too.

The page uses Stet's look, icons, dialog, shortcuts and extra/undo. It leaves out extra/data_table and its grid, which are for records to sort and edit as text, where this grid is a board with routes drawn across it. It leaves out tabs, since the levels are links with addresses of their own, and toasts, since a warning has to stay for as long as its cause does.
