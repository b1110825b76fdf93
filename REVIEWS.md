# Reviews

## 2027-01-09, at 70dcd51
No wrong hint, count or puzzle was found, and no panic. There's one small bug.

### Bug: the shortcuts stop while a link in the header has the focus
- **Input.** Open Stroll 1, and put Red in the fern niche at 9:03. Click **Stroll** in the header, which is the level that's already open. Press H, Ctrl+Z, 2 and ?.
- **Right answer.** They give a hint, undo the hat, choose Blue and open the guide. How to play lists those keys with no condition, and the same puzzle is still on the screen. H does work after a click on the title or on Next number.
- **What it did.** Nothing, for any of the four, and it gave no sign of why. No marks are lost.

### For the owner to decide
- **"Your marks can't settle…" can be said of a list that a player could settle,** since hints consider one hiker at a time, as README.md says. In Stroll 205, open Red with Blue on an empty grid. Hint says that 2 ways still suit them both. One is 9:05 fern, Red aside, for which their own remarks put both of them in that niche at 9:06. So only 9:06 fern, Red aside is possible. The two hikers' routes together left just one way in 33 of 1,975 such messages. Nothing on the page says that hints reason less far than that.
- **Start over doesn't ask, and can only be undone while the puzzle stays open.** Press Start over, Next number and Previous number: the hats and strikes are gone, and Undo is disabled.
- **In a low window, Show me can leave its way out of sight.** That was seen in Scramble 248 with every list open, at 1093 by 500 and at 915 by 412. It wasn't seen at 1366 by 650.

### What was tried
- **36,000 puzzles,** with numbers from both ends of Vertigo, were played by hints with lists open at random, half of them from random right hats and strikes. All ended at the answer. The slowest to make opened in 2.4 seconds in Chromium.
- **A separate solver, which reads only the words** of the remarks and hints, checked 6,650 of them. Each has one answer, all 59,010 hints were true, and each of 48,046 reasons was enough by itself.
- **The built page in Chromium, with its worker:** 2,100 random presses, drags and keys, against a model of Undo, saving and which list a hint is about. Also double clicks on Mark, odd addresses, 40 quick presses of Next number, a missing worker and full storage.
- **Two tabs,** with quick runs of Undo and Redo, with one tab frozen, and with one coming back from another page.
- **Layout:** Tab and Shift+Tab through every way of two puzzles, with all lists open and reasons showing, in six windows from 320 by 568 to 1366 by 650. No way was covered. The eight wordiest pairs that were found fit above their lists on the ticket's laptop and phone.

No browser but Chromium was tried.

## 2027-01-09, second review, at d56bfef
No new bug was found. The code is the same as in the review above, so this one looked elsewhere, and that review's findings still stand.

### For the owner to decide
- **On a phone, what the page says about a tap is out of sight.** Open Stroll 1 at 360 by 640. Put Red on plank 1 at 9:01, on plank 2 at 9:02 and in the fern niche at 9:03, and then at the west end at 9:02. All three hats go, and "That rubbed out 2 other marks…" starts 36 pixels below the window. So do the reason for a refused tap, which then seems to do nothing, and the warning that another hiker's remark is ruled out. In Vertigo 3, the playback's caption and Stop are below the window too. Hint does bring its words into sight.
- **In high contrast, or to a screen reader, no remark is highlighted.** Open Stroll 1 with forced colors on, and press Hint. It says "Use the highlighted remark", and all six look alike. The dots that the first message speaks of are gone too. With ordinary colors, nothing in the accessibility tree says which remark is meant. Show me's reasons do quote the remarks.
- **Striking all but one way doesn't help Hint with another list, though marking that way does.** In Scramble 3, strike the six ways of Red with Blue other than 9:05 lantern, Red, and open Red with Yellow. Hint says "Your marks can't settle Red and Yellow yet: 4 ways still suit them both." Mark the one way that's left, and it says that they can. That keeps README.md's rule, where what suits a hiker goes by hats, and the same message does go on to Red and Blue. But the player's strikes had already settled both meetings.
- **Start over can open with an answer showing.** In Stroll 1, press Hint and Show me, solve the puzzle by hand, and press Start over. The empty grid says "At 9:04, Red stood in the fern niche while Yellow edged past", and the button is Mark it. README.md lets a hint come back with its marks, but someone who starts over may want a clean puzzle.
- **Large text doesn't fit a phone.** With the browser's font size at 24 in place of 16, Vertigo 3 is 450 pixels wide in a window of 360, and its times are clipped.

### What was tried
- **Every Stroll, from 1 to 999,999,** with 40,000 Scrambles and 8,000 Vertigos from number 500,001 on, in a native build of the rules. None panicked, repeated a remark or left a hiker with too little to say, and the game's own reasoning led each to its answer. No hiker had more than seven remarks. In the 17 puzzles where one had seven, every pair's remarks fit above their list on the ticket's laptop and phone.
- **Wrong marks:** 69,328 grids of right and wrong hats and strikes, in 1,900 puzzles. A separate checker, which reads the remarks' words, agreed with 31,597 warnings of a broken rule and 169,719 ticks and crosses. It tried every route for a remark about one hiker, and a sample for the rest. Hints then led each puzzle from its last grid to the answer.
- **The playback:** all 23,105 captions of those puzzles were true. It was also watched, stopped, and come back to by Back.
- **The built page in Chromium:** the keys after the focused button is disabled or removed, with Caps Lock, and with Ctrl+Z on a Russian layout; a pen, two fingers, and a right click during a drag; a double click on the last Mark it; Back and Forward with a slow worker; quitting and reopening the browser; blocked storage, which is warned of; dark mode, and a phone on its side.

No other browser was tried, and no real phone or screen reader. Touch and forced colors were emulated.
