# Passing on the Plank

This is a logic puzzle that's played on a web page. Some hikers crossed a cliff walkway from both ends at once. It's one person wide, with a few niches where someone can stand aside. From their remarks, such as "I waited twice", you fill in a grid of places against minutes to show where everyone was. The finished grid plays back as a nervous little crossing.

## Running it
The page is written in Stet, whose pages are experimental.

    stet run --watch     # serves it at http://127.0.0.1:8080
    stet test            # runs the tests, some of them in Chromium
    stet test --scripts  # also looks at the built page in forced colors, with Python 3
    stet prove           # proves the claims
    stet release         # writes the site to site/dist

## Playing it
Choose a hiker, and press a cell to put their **hat** there. With a mouse you can drag out a route, which counts once you let go, and Escape abandons it. Dots show where the hiker could still have been, and whatever follows from your hats is filled in.

Under Meetings, every two oncoming hikers have a **list** of the **ways** that they could have met. A way is a minute, a niche and who stood aside. Open a list to **strike** ways out, or to mark one. Your hats and strikes are your **marks**, and the browser keeps them. A meeting is **missing** until the grid shows it.

If you're stuck, Hint names a meeting to think about, Show me gives the reasoning, and Mark it puts it in. The three levels have three, four and five hikers, and you can share any puzzle by its address.

### An example
In Stroll 1, Red heads east, and Blue and Yellow head west.

1. Red said "I met the blue hat second", so Red met Yellow first. Open both lists, and you'll see that every way is at 9:04 or 9:05. So under Red with Yellow, mark "9:04 fern, Red aside".
2. Red with Blue has two ways left, and Yellow is in the way at 9:04. Mark "9:05 fern, Red aside", and the rest of Red's route is filled in.
3. Yellow said "Once I'd set off, I never waited". Choose Yellow, and press the west end at 9:07.
4. Blue said "I waited once in the fern niche". Choose Blue, and press that niche at 9:06. Yellow had plank 6 at 9:01, so press the east end at 9:01 too.

The page says "Everyone is across, and every remark is true", and plays the crossing back.

## The rules
### What must always hold
- Each minute, a hiker steps one place forward or waits. Nobody ever steps backward, and everyone is across by the last minute.
- A plank holds one person, and so does a niche. Whoever waits at a niche stands in it.
- Two hikers pass only when one of them is in a niche. That goes for overtaking too.
- A level and a number always make the same puzzle.
- Whichever lists are open, each hint uses the earliest meeting that the player's current marks can settle, and hints from right marks are true and lead to the answer.
- Hint never says that right marks can't settle a meeting. Its count of ways is exact, and it says that the count takes one hiker at a time.
- With the player's hats, each reason in a hint is enough by itself to rule its way out. While the hats are right, a missing meeting's true way is always listed, and is never given a reason.

The other rules settle what [the brief](SPEC.md) leaves open.

### The walkway and the lists
- **The ends** hold any number of hikers who head the same way, but nobody passes there. Only oncoming hikers **meet**, and every two do so exactly once, at a niche. A **wait** is a minute spent still on a plank or in a niche, and not at an end.
- **A list** has the ways that its two hikers' own hats leave room for, whatever the remarks say. They go by minute, then from the west, then with the eastbound hiker aside first. It warns if no unstruck way is left. Once the grid shows the meeting, it just says how they met, and its strikes count for nothing.
- **Strikes** are saved and shared between tabs as hats are, and are kept while hats hide their ways. Start over clears them, and so does rubbing out either hiker. Marking a way puts in its four hats and lifts its strike. Striking, bringing back and marking are each one step for Undo. The filled-in hats, the dots, the ticks on remarks and solving go by hats alone.

### Hints
- **Marks settle a meeting** when just one unstruck way suits both hikers, taken one at a time. A way suits a hiker who has a route through it that breaks no rule with a hat that the grid shows, leaves them a way to meet each oncoming hiker, and leaves each remark about them possible. Who was met first is judged from each meeting's earliest and latest possible minute. Hint doesn't follow two routes at once, let a strike count outside its own list, or use the fact that nobody meets two others in one minute, so a player who does may settle an earlier meeting.
- **The list that's being worked on** is the last that the player or Show me opened, of those that are still open and whose meeting is missing. Show me doesn't change the turn of a list that's already open, and a reload closes them all. That list gets the hint if the marks settle it and nothing earlier. Otherwise the first press names its hikers, and says either that they can be settled too, or how many unstruck ways still suit them both, but not which. It goes on to the hint that would be given with no list open, and Show me and Mark it follow that.
- **Show me** opens the meeting's list, and gives every other unstruck way a reason without striking it. A reason names a hiker whom the way doesn't suit, quotes highlighted remarks with none to spare, and says who is in the way or can't be met, if it rests on that. Once no meeting is missing, a hint goes back to the earliest one with a gap before or after it that can be filled.
- **A wrong mark** is pointed out in place of any hint or count, since it could settle a meeting that never happened. Wrong hats come first, and then the earliest strike on a missing meeting's true way, which Rub it out lifts alone. That's the only use that Hint makes of the answer.
- **A hint goes** with its reasons as soon as a mark changes, and opening or closing a list doesn't change it. It comes back if its marks do, as by Undo, unless the player has turned to another list or pressed Start over. Undoing Start over brings no hint back.

### The page
- **Faint hats** show the way that was last pointed at, tapped or focused, and a hint's hats make room for them.
- **An open list** keeps its title and its hikers' remarks in sight, and they never cover a way that the keyboard moves to. They take at most half of the window's height, and scroll by themselves if they need more.
- **A warning** says why a tap was refused, that it rubbed out other hats, or that the marks break a rule or rule out a remark. It's always in sight, and never moves the grid. While the message isn't wholly in the window, a copy floats over the picture, or at the top of the window once that has scrolled away. It moves down to the chosen hiker's remarks if it would cover the pressed cell, and below the grid it's at the bottom of the window.
- **On a phone,** the playback's caption and Stop come under the grid, and stay in sight with the picture.
- **Forced colors** still show highlighted remarks, the dots, a hint's cells and way, and cells that break a rule. A screen reader says "Highlighted" before such a remark, wherever it's shown.

## Known limits
- The shortcuts stop while a link in the header has the focus.
- Start over doesn't ask first, and can only be undone while the puzzle stays open.
- In a window that's about 500 pixels high or less, Show me can leave its way out of sight.
- With the browser's text enlarged, the page can spill sideways on a phone.
- Only Chromium has been tried, with touch and forced colors emulated, and no real phone or screen reader.

## What's proved
The proofs cover the rules' code, for any walkway and any number of hikers. They don't cover the page, or show that the code never panics or always ends. Whether a way suits a hiker is found by a search that's only tested, and "suit", "settle" and "enough" below go by that search. So it isn't proved that a hint is true, or that right marks always get one.

- **A crossing** is accepted just when it keeps the first three rules, and then every two oncoming hikers meet exactly once. Each full grid is checked, and it's that check which is proved.
- **A grid is solved** just when no drag is under way and its hats leave one crossing, which keeps the rules and makes every remark true. In such a crossing each remark is judged by what it means, and all of a puzzle's remarks are true of its answer.
- **Hats** never have a hiker going backward, and a new hat or a drag only rubs out those that can't be joined to the rest. A hiker is left just the cells that their hats leave room for, and any crossing can be marked in full.
- **No other mark changes** when a way is struck or brought back. Marking a listed way adds just its hats and lifts just its strike, rubbing out a hiker takes just their marks, and putting in or taking out one hat changes no strike. A grid that's rebuilt from its marks loses none and gains none.
- **Every two oncoming hikers have a list,** which gives their meeting, or else just the ways that their hats leave room for. While the hats are right, the true way is among them.
- **A wrong hat is pointed out** just when there is one, and failing that, the earliest wrong strike is. Rub it out takes only wrong hats, or that one strike.
- **The hint is the earliest.** While no mark is wrong and a meeting is missing, there's a hint just when the marks settle a missing meeting, and none that they settle is earlier. The list that's being worked on gets the hint, is said to be settled too, or has its ways counted exactly, just when the rules say.
- **A hint that's showing** is for the marks as they stand, and the lists that were open at its first press. Its highlighted remarks are enough by themselves. Just the other unstruck ways have reasons, and each is enough and quotes only those remarks. The marks only change at the third press, which adds just the hint's hats and keeps the player's own. Start over leaves no mark, and no hint showing.
- **The place that's worked out for a warning** over the grid is clear of the pressed cell. It's also in the window and above the chosen hiker's remarks, if there's room for that cell and two warnings.

## What's only tested
- **The puzzles stay the same, and each has one answer.** The tests pin 274, and an exhaustive search finds one answer for each of 250.
- **The search settles what the rules say,** and nothing more. It's compared on 124 puzzles with a plain reasoning that lists every route.
- **Hints are true and lead to the answer.** They play 81 puzzles to the end, with and without strikes and open lists. The plain reasoning checks each hint's meeting or gap, its count and its reasons, that no remark is spare, and that the true way gets no reason.
- **A partly filled grid never misjudges a remark.** That's tried on every crossing of a small walkway, and on 150 of each level's size.
- **The playback** follows the grid, and nobody goes backward or walks through anyone, in 60 crossings of each level's size.
- **All that the page does and shows** is only tested. That includes its words, which change a press or a drag makes, Undo, the keys, a list's order and warning, when a hint comes back, links, saving, damaged saves, two tabs, small windows and forced colors. Tests have no worker, so in them the page makes its puzzle by itself.

## The code
It's all in site/src. Only app.stet, journal.stet and the views have any state.

| Files | What they have |
|-|-|
| trail, crossing, promises | The walkway, its rules, and what's proved of them |
| marks, sketch, verdict, meeting, entry | What a partly filled grid says, and the lists of ways |
| remark, truth, proofs/remark | How a remark is judged, what it means, and the proof that those agree |
| deduce, reason | What marks can settle, and why a way is ruled out |
| advice, mistake, hint, gap, proofs/hint | What Hint has to say |
| help | When a hint shows, goes and comes back |
| level, invent, puzzle | Making a crossing, and just enough remarks to find it by |
| session, stroke, status, commands, progress, journal | A player's go, and what's saved |
| wording, hint_wording, story, pose, warning_place | The words, the hikers' movements, and where a warning floats |
| views/ | The page, whose layout is in game.css and layout.stet |

A test goes beside the file that it's about, except that page tests of hints all go in views/hints.tests, and those of a window's size in views/layout.tests. Page tests share playing.tests and screens.tests. The spec functions, plain.tests and plain_reasoning.tests repeat the code on purpose, so keep them apart from it.

Any change to how puzzles are made changes what each number means, for links and saved marks too. That includes what deduce can settle and how a partly filled grid is judged, when nothing is struck or waived. If a pinned puzzle changes, undo the change, and don't pin the new one.

The page uses Stet's look, icons, dialog, shortcuts and extra/undo. It leaves out extra/data_table and extra/tree_view, since the grid is a board to draw on, and the lists have nothing to sort, select or nest. It leaves out tabs, since the levels are links, and toasts, since a warning lasts as long as its cause. It leaves out widgets/floating, which would put a warning over the cells that are wanted next.
