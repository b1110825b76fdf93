# Reviews

## 2027-01-09, at 70dcd51
No wrong hint, count or puzzle was found, and no panic. There's one small bug.

### Bug: the shortcuts stop while a link in the header has the focus
- **Input.** Open Stroll 1, and put Red in the fern niche at 9:03. Click **Stroll** in the header, which is the level that's already open. Press H, Ctrl+Z, 2 and ?.
- **Right answer.** They give a hint, undo the hat, choose Blue and open the guide. How to play lists those keys with no condition, and the same puzzle is still on the screen. H does work after a click on the title or on Next number.
- **What it did.** Nothing, for any of the four, and it gave no sign of why. No marks are lost.

### For the owner to decide
- **"Your marks can't settle…" can be said of a list that a player could settle,** since hints consider one hiker at a time, as README.md says. In Stroll 205, open Red with Blue on an empty grid. Hint says that 2 ways still suit them both. One is 9:05 fern, Red aside, for which their own remarks put both of them in that niche at 9:06. So only 9:06 fern, Red aside is possible. The two hikers' routes together left just one way in 33 of 1,975 such messages. Nothing on the page says that hints reason less far than that.
- **Start over doesn't ask, and can only be undone while the puzzle stays open.** Press Start over, Next number and Previous number: the hats and strikes are gone, and Undo is disabled.
- **In a low window, Show me can leave its way out of sight.** That was seen in Scramble 248 with every list open, at 1093 by 500 and at 915 by 412. It wasn't seen at 1366 by 650.

### What was tried
- **36,000 puzzles,** with numbers from both ends of Vertigo, were played by hints with lists open at random, half of them from random right hats and strikes. All ended at the answer. The slowest to make opened in 2.4 seconds in Chromium.
- **A separate solver, which reads only the words** of the remarks and hints, checked 6,650 of them. Each has one answer, all 59,010 hints were true, and each of 48,046 reasons was enough by itself.
- **The built page in Chromium, with its worker:** 2,100 random presses, drags and keys, against a model of Undo, saving and which list a hint is about. Also double clicks on Mark, odd addresses, 40 quick presses of Next number, a missing worker and full storage.
- **Two tabs,** with quick runs of Undo and Redo, with one tab frozen, and with one coming back from another page.
- **Layout:** Tab and Shift+Tab through every way of two puzzles, with all lists open and reasons showing, in six windows from 320 by 568 to 1366 by 650. No way was covered. The eight wordiest pairs that were found fit above their lists on the ticket's laptop and phone.

No browser but Chromium was tried.
