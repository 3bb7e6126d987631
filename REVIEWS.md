# Reviews

## January 9, 2027, at 906ab7a (after Go back)

**No bug found.**

### What was tried

All of it was on the built page, in Chromium.

- **The puzzles.** A separate solver read the clues of 26 roosts off the page: the lessons, 16 numbered ones, and six nights from the year 0 to 9999. Each had one answer, and gave all the wings that the order can't reveal.
- **Random games** on those 26, of up to 900 turns each, with numbers, notes, wings, crosses, Erase, Undo, Redo, Start over and hints. Go back's count, roost and picked bat always agreed with a plain list of the moves. No hint was missing or filled in a wrong fact, and no right board was flagged. The unfinished games came back after a reload, and hints then solved them.
- **Go back** over 2,501 moves, from the keyboard, by double click and double tap, and in ten windows from 320x568 to 1920x1080.
- **Saving:** two tabs, a frozen tab, one brought back by the browser's Back, storage that's full or blocked, and a save that's cut short, empty or has a bad value.
- **Odd input:** bad links, impossible dates, Caps Lock, the number pad, a shifted digit and a held Enter.

### For the owner to decide

1. **Should the right moves that Go back takes be harder to lose?** Only Undo has them, and it ends at a reload or in another roost. In Lesson 1, write a wrong 3 on the last bat of the bottom row, and a right 1 on the bat beside it. Go back, open Nook 1 from the list and return: the 1 is gone for good. The ticket and README.md allow this.
2. **Should other buttons slide under Go back as the hint closes?** At 1280x800 in Lesson 1, Start over takes its place, so a second, separate click clears the roost. At 375x667 in Canopy 24, a second tap 0.7 s later rules out rising. A true double click or double tap does no harm, and the stray press is an ordinary step for Undo.
3. **Does it matter that two tabs can lose a move made at the same instant?** With Lesson 1 open in both, a script typed a number on a different bat in each. One of the two was lost, with no message, in 10 tries of 10, and never once they were 5 ms apart. One person couldn't do that, so it isn't counted as a bug, but README.md called it proved that another tab's marks are kept.

Two other gaps that README.md names behave as it says, and the owner chose both in an earlier ticket: one bad value in the save starts every roost afresh, and a half-finished replay of a solved night isn't on the list.
