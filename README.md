# Room to Spread Their Wings

A logic puzzle for the browser. Fruit bats hang in a honeycomb of branches, and each needs the cells on two opposite sides to be empty before it can unfold. Some show the wave that they leave in, and others show which way their wings open. Work out both for every bat, and then watch the roost empty into the night.

Pick a bat, and give it a wave and wings from the pad. You can also drag across a bat to open its wings, or use the keys that **How to play** lists. **Hint** shows where to look, then explains why, and only then fills the answer in. There are four lessons, 72 roosts in three sizes, and a new one every night. Each has its own address to share, and your games are kept in the browser.

It's written in Stet, as HTML and SVG. Stet's pages are experimental, and this one has been tried only in Chromium.

    stet run --watch    # serves it at http://127.0.0.1:8080, with Node 22.15 or later
    stet test           # runs the tests, some of them in Chromium. --scripts adds those in test/
    stet prove          # proves the claims
    stet release        # writes the site to site/dist

## Notes

Until you know a bat's wave, you can note its limits. **Not before** or **By** makes your next number a lower or an upper limit, and the bat shows "3+", "≤5" or "3–5".

- Noting a limit that the bat already has takes it off, and Not before 1 only takes off the lower limit. If a new limit crosses the other, the other goes. If they meet, or for By 1, that number is written instead.
- Writing a number removes the note, and noting a limit removes your number. A note is saved, undone and erased like any other move.
- The red warning counts notes. A number is both of a bat's limits, and an empty cell counts as 0.
- A hint starts from your notes and crosses, and has no step that they already say. A note that excludes the bat's real wave is a mistake, and Take it off removes only the wrong limit.

## Going back

A hint about a mistake also offers **Go back 3 moves**, or however many it takes. That puts the roost back as it last stood with no wrong number, note, wings or cross, so right moves since then go too.

- A move that you've undone isn't counted, and nor is a press that changed nothing.
- It closes the hint, and picks the bat of the earliest move that it took back.
- It's saved at once and doesn't ask first, since it's one step for Undo and Redo.
- The button isn't there if something has been wrong ever since you opened or reloaded the roost, or since another tab changed it.

## Controls

- A pointer changes a bat's wings on the roost only by one unbroken drag that began on that bat. A press whose release the page misses writes nothing, then or later, and nor does one during which you leave the tab or the window. Once the pointer moves with no button down, every bat is drawn as it's saved.
- A window over 820 pixels wide and 560 high shows the pad with a hint. Neither the pad nor the tools move as the hint opens or closes, and closing it never puts another button where one of its buttons was. A long hint's steps scroll, and the page doesn't. If the window is 820 pixels high or less, a lesson's advice is under the tools, and makes way for the hint. In a smaller window, such as a phone's, the hint takes the pad's place.
- Whenever a hint closes with the focus in it, the picked bat gets the focus. If the roost is then solved, the finale gets it.
- A key that types a letter of a non-Latin alphabet acts as the letter in its place on a US keyboard, with or without Shift. A key that types a Latin letter goes by that letter, wherever it is. Some Arabic letters' keys type a sign with Shift, so Shift and a sign in a letter's place go by that place too, on any keyboard.
- With forced colors, light or dark, all that tells how the game stands is plain to see. A pressed button is filled in, and a wave that a note leaves out is struck through. On the list, a solved roost is filled in and a begun one has a band. The cells and the bats keep their own colors.

## The rules that it keeps

These are proved, for every roost and not just those on the list. A roost here is one of at most 99 waves, and the largest on the page has 61 cells.

The proofs cover the rules, and not the page that uses them. That each button and key does what it names, and that the outcome is saved in the browser and drawn, is only tested.

- **A bat leaves exactly one wave after the last bat blocking it,** or in the first if nothing does. So each wave is just the bats that have room.
- **No roost is deadlocked.** There's no group of bats in which each waits for another.
- **Every night has a puzzle.** The setter, which makes the numbered and nightly roosts, always finishes and never crashes. Its roosts are never empty and take at most nine waves, and none of their bats starts with both facts shown.
- **A puzzle has exactly one answer.** A numbered or nightly one takes no guessing: either the program's own solver reasons it out, or all the wings are shown and there's only counting to do.
- **Wings that the order of departure can't reveal are given.** If any bats could be turned, and every bat would still leave in the same wave, then those bats show their wings.
- **Clues can't be changed,** by a move or by a saved game.
- **A move on a bat does what it says, and no more.** It changes no other bat. A number or a note leaves the bat's wings and crosses alone, and the other way round. Wings are never both chosen and ruled out, even in a saved game.
- **A note's upper limit is always above its lower one, and no bat has both a note and a number,** even in a saved game, which keeps just the notes that could have been played. Limits cross, meet and replace a number as **Notes** says. That choosing the same limit again takes it off is only tested.
- **A game is won just when every bat has both facts right.**
- **Putting a game in the save keeps its numbers, notes, wings and crosses,** and changes no other roost's. Only a win adds a roost to the solved ones, and saving never takes one off. That moves, Undo and Start over change the save in no other way is only tested.
- **A move keeps the numbers, notes and wings that the save has on every other bat.** Undo, Redo and Go back change nothing if the saved game isn't the one that this tab last left. That a tab reads the newest save first is only tested, and if two tabs save within a few milliseconds, one move can be lost.
- **No unfinished night is left out.** The list's unfinished nights are just those, other than tonight, that are begun and have never been solved, with the latest first.
- **The roost that's offered next is unsolved,** and there's one until the lessons and the numbered roosts are all solved. After a numbered roost or a night, it's a lesson only if all 72 are solved. Which of those left comes first is only tested.
- **The red warning is never a false alarm.** If all your marks and notes could be true, no bat is flagged, and the reason that's found for a flag is always true.
- **A full board is either won or has a bat flagged.** Before then, a bat that has wings is always flagged if:
  - it and a neighbor aim their wings at each other;
  - its number doesn't follow from the numbers at its wingtips; or
  - the numbers and notes have it leave no later than a bat at its wingtip, or stay on after both wingtips must be clear.
- **A hint never gives a wrong fact or one that's already written, and never calls a right mark or limit wrong.** It points out a mistake just when a number, a note, wings or a cross is wrong, so it never builds on one. No step of its reasoning rules out the answer.
- **The way back from a mistake ends where nothing was wrong, and goes no further than it has to.** Its count is of the moves since then, and its bat is that of the first of them. There's always a way back, unless something was already wrong when the count began and has been ever since, as after a reload. Which presses count as moves is only tested.

The four lessons are drawn by hand, and are checked at run time, as each is opened, for one answer and for hidden wings. One that failed would panic, so a test opens them all.

These are only tested:

- Which cells are neighbors, and what it means for marks to fit a roost. The proofs take those from comb.stet and marks.stet. Tests compare whole roosts with a separate model that plays out the evening, which also checks just which wings are hidden.
- That a name keeps its puzzle. Every roost on the list is pinned, and eight nights, and four of those are read back from the page.
- That the puzzles are worth playing: crowded, of four waves or more, and different each night. Every night of 2027 is tried for its waves and for repeats. Small random puzzles are tried for a needless clue, but a few nights do have one, such as February 26, 2029.
- That there's always a hint to give, what Fill it in and Take it off write, and the words of hints and warnings. Every roost on the list, and some random nights, are played by their hints, and each sentence is read back and compared with the answer.
- That a hint starts from your notes and crosses, and repeats none of them. Roosts with random right ones are played in the same way. With none, every hint of the lessons and the numbered roosts is pinned.
- That the Go back button shows the right count and takes back those moves, that undone moves are left out, and that one Undo brings everything back. Random games on the page are compared with a plain list of their moves, and a script goes back 1,000 moves in Chromium.
- All that the page draws and does: which bats show the warning, how a note is shown, the list, the pad, keys, dragging, Undo, the browser's storage and the message when it can't be read, two tabs at once, the layout, addresses and the order of the flight.
- That only an unbroken drag turns wings. A script compares random gestures of the mouse, some with lost releases, with a plain model.
- That the letter keys work on other keyboards. A script sends the events of nine layouts, and compares each key with a US keyboard's.
- That a hint moves no control and doesn't lose the focus. Short, long and final hints are tried in seven windows, and a hint is closed in nine ways.
- That the wingtips keep clear of the header, and that no scenery shows behind a bat. The scripts in test/ look at Chromium's pixels, for a few roosts and windows.
- That the game can be read with forced colors. A script measures the contrast of words, marks and states in Chromium's own light and dark themes.

Otherwise, the colors and the motion of the flight were only checked by eye.

## Choices that the brief left open

- Gaps in the comb and the sky around it count as empty. A bat shows at most one clue, and many show none.
- A roost may show only numbers, as Nook 9, Nook 19 and about one night in fifty do. Adding a clue would change what their links and saved games open.
- The pad offers only as many waves as the roost takes, though no puzzle relies on knowing that.
- Not before or By stays pressed through anything but a number from the pad or the keys, either button, or a change of bat or roost. So it outlasts wings, Undo and Erase, and a hint about the same bat, which still fills in a number and not a limit.
- A number isn't a limit to take off. On a bat that you've numbered 3, By 3 leaves "≤3", and Not before 1 changes nothing.
- A saved note is dropped whole if it couldn't have been played: if it's on an empty cell or beside a number, if its limits meet or cross, or if either isn't a wave on that roost's pad.
- A bat with two ways ruled out and no wings is hinted at before any other new fact, since it takes the least explaining.
- Start over doesn't ask first, since Undo takes it back.
- Go back has no limit of its own, though Undo keeps only the last 1,000 steps. Take it off counts as a move, if it leaves another mistake.
- A solved roost is locked until you start it over, and stays solved on the list after that. Undo can take back a Start over, and Redo is then offered even if the roost is solved.
- A solved numbered roost leads on to the next unsolved numbered one, going round from Canopy 24 to Nook 1, and a night to the first. Once all 72 are solved, both lead to the first unsolved lesson. A lesson leads to the next unsolved roost of either kind.
- Tonight's roost goes by the device's date, and a link can name any night.
- Every roost that's begun and has never been solved can be opened from the list. Nights other than tonight, even future ones, are under **Unfinished nights**, which isn't shown if there are none.
- Whenever the page finds the save unreadable, it says so until you dismiss the message or make a move. No part of that save is rescued, and at the next move its text is put under `progress.unread`. A tab that was already open says so too, but carries on with the games that it had read. A field with an unknown name doesn't make a save unreadable, and is skipped.
- A wingtip's dashed outline never crosses the title or its buttons. It's cut short below them, so that the roost can be as large as the window allows.
- The scenery never shows through a cell while a bat is in it. It does through a gap, and once the bat has flown.
- Undo lasts until you reload, open another roost or change the same game in another tab.
- A roost is made from its name each time, so a change to the setter changes what old links and saved games refer to. The pins in catalog.tests are there to catch that, so don't just update them.

## Where things are, in site/src

| Job | Files |
|-|-|
| The rule | comb, roost, marks |
| Solving | notes has the solver's own notes and its inferences, which solver and hints are both made of. explain puts them in words |
| Making puzzles | grow, setter, puzzle, lessons, sketch, catalog |
| Playing | game, limits (the player's notes), clashes, detour (the way back from a mistake), progress, steering |
| The page's state | session, address, coach, dusk, keys, dragging |
| The picture | board, bat, branches, flight, sky, layout |
| Around it | app, panel, pad, finale, picker, help, modal, labels |

The page uses Stet's look, dialog, toasts, shortcuts, icons and undo. It leaves out extra/zoomable, since a drag there pans and here it opens wings, and the largest roost fits a phone. It leaves out tabs, since the whole list of roosts is in one dialog, and tooltips, since the controls have their names on them.
