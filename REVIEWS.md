# Reviews

Nothing below is still open. The bug is fixed, and so are the sliding buttons, high contrast and the letter keys, whose rules are under Controls in README.md. The owner settled the other two questions with no change.

## January 9, 2027, at 906ab7a (after Go back)

**No bug found.**

### What was tried

All of it was on the built page, in Chromium.

- **The puzzles.** A separate solver read the clues of 26 roosts off the page: the lessons, 16 numbered ones, and six nights from the year 0 to 9999. Each had one answer, and gave all the wings that the order can't reveal.
- **Random games** on those 26, of up to 900 turns each, with numbers, notes, wings, crosses, Erase, Undo, Redo, Start over and hints. Go back's count, roost and picked bat always agreed with a plain list of the moves. No hint was missing or filled in a wrong fact, and no right board was flagged. The unfinished games came back after a reload, and hints then solved them.
- **Go back** over 2,501 moves, from the keyboard, by double click and double tap, and in ten windows from 320x568 to 1920x1080.
- **Saving:** two tabs, a frozen tab, one brought back by the browser's Back, storage that's full or blocked, and a save that's cut short, empty or has a bad value.
- **Odd input:** bad links, impossible dates, Caps Lock, the number pad, a shifted digit and a held Enter.

### For the owner to decide

1. **Should the right moves that Go back takes be harder to lose?** Only Undo has them, and it ends at a reload or in another roost. In Lesson 1, write a wrong 3 on the last bat of the bottom row, and a right 1 on the bat beside it. Go back, open Nook 1 from the list and return: the 1 is gone for good. The ticket and README.md allow this.
2. **Should other buttons slide under Go back as the hint closes?** At 1280x800 in Lesson 1, Start over takes its place, so a second, separate click clears the roost. At 375x667 in Canopy 24, a second tap 0.7 s later rules out rising. A true double click or double tap does no harm, and the stray press is an ordinary step for Undo.
3. **Does it matter that two tabs can lose a move made at the same instant?** With Lesson 1 open in both, a script typed a number on a different bat in each. One of the two was lost, with no message, in 10 tries of 10, and never once they were 5 ms apart. One person couldn't do that, so it isn't counted as a bug, but README.md called it proved that another tab's marks are kept.

Two other gaps that README.md names behave as it says, and the owner chose both in an earlier ticket: one bad value in the save starts every roost afresh, and a half-finished replay of a solved night isn't on the list.

## January 9, 2027, at e359aeb (a second look)

**One small bug found.**

### Bug: after an interrupted press, a plain click changes another bat's wings

**Input,** with a mouse and nothing saved:

1. In Lesson 2, give the first bat of the top row Falling, which is right.
2. Press the mouse button on that bat and, with it still down, switch to another tab. Let go there, and come back.
3. With no button down, move the pointer to the last bat of the middle row, whose wings are given, and click it.

**The right answer:** the click picks that bat, and the first one stays falling. Nobody dragged across it or chose other wings, and README.md says that a move on a bat changes no other.

**What it did,** in 5 tries of 5: the first bat's wings followed the pointer with no button down. The click then turned them level and saved that, so the roost said "1 bat breaks the rule", and they were still level after a reload. Until the click, the picture and the pad disagree: press Rising there instead, and the bat is still drawn level.

Undo takes the change back, and a click on a bat with no given wings ends it without harm. This was scripted input in headless Chromium. Other things that keep a release from the page, such as Ctrl+click's menu on a Mac, couldn't be tried here.

### What else was tried

The first of these ran natively, in tests that aren't committed. The rest were on the built page, in Chromium.

- **Hints at scale.** All 7,305 nights from 2027 to 2046 were solved by hints, both from blank and from random right marks, notes and crosses. So was each roost on the list, from 50 such starts. No hint was missing, and the project's own reader found every sentence true. Each of those nights has at least 24 bats and five waves.
- **Dragging** onto another bat, onto the pad and out of the window, with the right button or both, and with a hint, Undo or an arrow key midway. Also a cancelled touch, a long press, and a tap on each bat of Canopy 24 on a phone.
- **An open hint** in a tab that was frozen, or left and brought back by Back, while its mistake was mended elsewhere. It closed each time.
- **Keys** after each tool has been disabled, after a dialog, and with Ctrl, Alt or Meta held.
- **The flight** of Canopy 24, wave by wave, with one wave replayed, Start over midway, Undo and a reload.
- **Midnight** with the page open, in four time zones, at a new year, a leap day and the end of summer time.
- **A long-kept save.** With 2,500 nights, or 3.5 MB, a move took about 55 ms. Moves made while storage was full were saved by the next one that had room.
- **Small screens:** the red warning in seven windows from 280 pixels wide, and a nine-step hint in three. That hint has to be scrolled, and at 375x667 so do its buttons.

### For the owner to decide

1. **Should the page support high-contrast mode?** With forced colors on a light theme, the list doesn't show which roosts are solved or begun, the dashed wingtips all but vanish, and so does the name on the pressed wings button. It can still be played, and nothing promises that mode.
2. **Should the letter keys work on a keyboard that isn't Latin?** With a Russian layout, the key in R's place does nothing. The pad has all the same moves.
