# Room to Spread Their Wings

This is a logic puzzle for the browser. Fruit bats hang in a honeycomb of branches. Each opens its wings level, rising or falling, and needs the cells at both wingtips to be empty first. At dusk they leave in waves, by one rule:

**A bat leaves exactly one wave after the last bat at its wingtips, or in the first wave if there's none.** Gaps in the comb and the sky around it count as empty.

Some bats show their wave, some show their wings, and many show neither. You work out both for every bat, and then watch the roost empty into the night. There are four lessons, 72 numbered roosts in three sizes, and a new one every night.

## Play the first lesson

You need Stet, and Node 22.15 or later. Run this in the project's folder:

    stet run --watch

Open http://127.0.0.1:8080/?roost=lesson-1. It has nine bats, and shows all their wings. Here `-` is level, `/` is rising, `\` is falling and `..` is a gap:

      ?\  ?/  ?-              1\  1/  2-
    ?-  ..  ?-  ?/          1-  ..  4-  3/
      ?/  ?\  ?-              1/  1\  2-

       the puzzle              its answer

To number a bat, click it and then a wave on the pad, or type the digit.

1. Give 1 to the first two bats of the top row, the first of the middle row and the first two of the bottom row. Nothing is at their wingtips.
2. Give 2 to the last bats of the top and bottom rows. Each waits for the 1 on its left.
3. Give 3 to the last bat of the middle row, which waits for the 2 below it.
4. Give 4 to the bat that's left, which waits for that 3.

The bats then fly off, wave by wave, until the panel says "The roost is empty: 9 bats in 4 waves."

In later roosts you choose wings too, from the pad or by dragging across a bat. **Hint** shows where to look, then explains why, and only then fills the answer in. **Roosts** opens the list, and **How to play** has the keys.

## What's proved

`stet prove` proves these for every roost of up to 99 waves, and not just those on the list. The proofs cover the rules, and not the page that calls them and draws the outcome.

- **Bats leave by the rule above,** so each wave is just the bats that have room, and no roost is deadlocked.
- **A puzzle has exactly one answer,** and shows any wings that the order of departure can't reveal. A game is won just when every bat has both facts right.
- **Every numbered and nightly roost has a puzzle that takes no guessing.** Either the program's own solver reasons it out, or all the wings are shown. Making one always finishes, and never crashes. It's never empty, takes at most nine waves, and has no bat that shows both facts.
- **A move does what it says, and changes no other bat.** A number or a note leaves the bat's wings and crosses alone, and the other way round. Limits cross, meet and replace a number as **Notes** says below.
- **No move or saved game can change a clue,** have wings both chosen and ruled out, or give a bat both a note and a number. A saved game keeps just the notes that could have been played.
- **Saving a game keeps all that's written on it,** and changes no other roost's. Only a win adds a roost to the solved ones, and saving never takes one off.
- **A move keeps the numbers, notes and wings that the save has on every other bat.** Undo, Redo and Go back change nothing unless the saved game is the one that they expect.
- **The unfinished nights are just those, other than tonight, that are begun and have never been solved,** with the latest first.
- **The roost that's offered next is unsolved,** and there's one until the lessons and the numbered roosts are all solved. After a numbered roost or a night, it's a lesson only if all 72 are solved.
- **The warning is never a false alarm.** If all your numbers, notes and wings could be true, no bat is flagged, and the reason that's found for a flag is always true.
- **A full board is either won or has a bat flagged.** Before then, a bat that has wings is always flagged if:
  - it and a neighbor aim their wings at each other;
  - its number doesn't follow from the numbers at its wingtips; or
  - the numbers and notes have it leave no later than a bat at its wingtip, or stay on after both wingtips must be clear.
- **A hint never gives a wrong fact or one that's already written, and never calls anything right a mistake.** It points out a mistake just when there is one, and no step of its reasoning rules out the answer.
- **The way back from a mistake ends where nothing was wrong, and goes no further.** It counts the moves since then, and names the bat of the first. There's always a way back, unless something has been wrong ever since the count began.

The four lessons are drawn by hand, and are checked for one answer and for hidden wings each time that they're opened. One that failed would panic, so a test opens them all.

## What's only tested

`stet test` runs the tests, and `stet test --scripts` adds the scripts in test/. Stet's pages are experimental, and this one has been tried only in Chromium.

- The proofs take for granted which cells are neighbors, and what it means for marks to fit a roost. Tests compare whole roosts with a separate model that plays out the evening.
- Tests pin the puzzles on the list, their hints and eight nights. They check that puzzles are crowded, take four waves or more, and differ on every night of 2027. Small ones are tried for a needless clue, but a few nights do have one, such as February 26, 2029.
- That there's always a hint, that its words are true, and what it writes are only tested. Every roost on the list and some random nights are played by their hints, and each sentence is compared with the answer.
- All that the page does is only tested: which move each button, key or drag makes, which presses Undo and Go back count, which game they expect, which unsolved roost comes next, and that a tab reads the newest save and changes nothing else in it. Random games and gestures are compared with plain models.
- So is all that it says and draws. Scripts look at Chromium's pixels for the wingtips, the scenery and forced colors. Other colors, and the motion of the flight, were only checked by eye.

## The page's rules

These add to SPEC.md. Any that isn't listed as proved above is only tested.

### Roosts

- Each roost has its own address, and is made from its name each time. A link can name any night, and tonight's goes by the device's date.
- A bat shows at most one clue. A roost may show only numbers, as Nook 9, Nook 19 and about one night in fifty do.
- The pad offers only as many waves as the roost takes, though no puzzle relies on that.
- A solved roost is locked until you start it over, and stays solved on the list after that.
- A solved numbered roost leads to the next unsolved numbered one, going round from Canopy 24 to Nook 1, and a night leads to the first. Once all 72 are solved, both lead to the first unsolved lesson. A lesson leads to the next unsolved roost of either kind.
- Every roost that's begun and has never been solved is on the list. Nights other than tonight, even future ones, are under **Unfinished nights**, latest first. That heading isn't shown if there are none.

### Notes

Until you know a bat's wave, you can note its limits. **Not before** or **By** makes your next number a lower or an upper limit, and the bat shows "3+", "≤5" or "3–5".

- Noting a limit that the bat already has takes it off, and Not before 1 only takes off the lower limit. If a new limit crosses the other, the other goes. If they meet, or for By 1, that number is written instead.
- A number and a note replace each other, and a number isn't a limit to take off. So on a bat that you've numbered 3, By 3 leaves "≤3", and Not before 1 changes nothing.
- Not before or By stays pressed until you give a number, press either button, or change bat or roost. It outlasts wings, Undo, Erase and a hint about the same bat, which still fills in a number.
- A note is saved, undone and erased like any other move.

### Warnings and hints

- A red warning flags a bat whose numbers, notes and wings break the rule. It counts a number as both of a bat's limits, and an empty cell as 0.
- A hint points out a mistake before anything else. A note that leaves out the bat's real wave is a mistake, and **Take it off** removes only the wrong limit.
- Otherwise a hint starts from your notes and crosses, which are the wings that you've ruled out, and has no step that they already say. A bat with two crosses and no wings comes first, since it takes the least explaining.

### Undo, Start over and Go back

- Undo keeps the last 1,000 steps. It lasts until you reload, open another roost or change the same game in another tab.
- A hint about a mistake offers **Go back 3 moves**, or however many it takes, with no limit. That puts the roost back as it last stood with no wrong number, note, wings or cross, so right moves since then go too. It closes the hint, and picks the bat of the earliest move that it took back.
- Go back doesn't count a move that you've undone, or a press that changed nothing. It does count Take it off, if that left another mistake. It isn't offered if something has been wrong ever since you opened or reloaded the roost, or since another tab changed it.
- Start over and Go back don't ask first, since each is one step for Undo and Redo. If Undo brings back a solved roost, Redo is still offered.

### Saving

- Every move is saved in the browser at once, and so is Go back. Tabs share their games, but if two save within a few milliseconds, one move can be lost.
- Whenever the page finds the save unreadable, it says so until you dismiss the message or make a move. No part of that save is rescued, and at the next move its text is put under `progress.unread`. A tab that was already open says so too, but carries on with the games that it had read.
- A field with an unknown name is skipped. A saved note is dropped whole if it's on an empty cell or beside a number, if its limits meet or cross, or if either isn't a wave on that roost's pad. Neither makes the save unreadable.

### The pointer and the keys

- A pointer changes a bat's wings on the roost only by one unbroken drag that began on that bat. A press writes nothing, then or later, if the page misses its release, or if you leave the tab or the window meanwhile. Once the pointer moves with no button down, every bat is drawn as it's saved.
- A key that types a Latin letter goes by that letter, wherever it is. One that types a letter of another alphabet acts as the letter in its place on a US keyboard, with or without Shift. On any keyboard, so does a letter's place that types a sign with Shift, as some Arabic keys do.
- Whenever a hint closes with the focus in it, the picked bat gets the focus, or the finale does if the roost is solved.

### The picture

- A window over 820 pixels wide and 560 high shows the pad with a hint. Neither the pad nor the tools move as the hint opens or closes, and closing it never puts another button where one of its buttons was. A long hint's steps scroll, and the page doesn't. If that window is 820 pixels high or less, a lesson's advice is under the tools, and makes way for the hint.
- In a smaller window, the hint takes the pad's place. The panel is below the roost if the window is up to 566 pixels wide, or upright and up to 820.
- A wingtip's dashed outline is cut short below the title and its buttons, so that the roost can be as large as the window allows.
- The scenery shows through a gap, and through a cell once its bat has flown, but never while the bat is in it.
- With forced colors, light or dark, all that tells how the game stands is plain to see. A pressed button is filled in, and a wave that a note leaves out is struck through. On the list, a solved roost is filled in and a begun one has a band. The cells and the bats keep their own colors.

## Working on it

The page is written in Stet, as HTML and SVG, and `stet release` writes it to site/dist. A change to the setter changes what old links and saved games open. The pins in catalog.tests are there to catch that, so don't just update them.

| Job | Files in site/src |
|-|-|
| The rule | comb, roost, marks |
| Solving | inferences, which solver and hints are both made of, and explain, which puts them in words |
| Making puzzles | grow, setter, puzzle, lessons, sketch, catalog |
| A game's rules | sheet (what's written), notes, game with its parts loading and moves, clashes (the warning), detour (the way back), progress (what's saved), steering |
| The page's state | saving, address, session (the open roost), playing (the picked bat and its moves), history (Undo, Redo and Go back), coach (the open hint), dusk, keys, dragging |
| The picture | board, bat, branches, flight, sky, layout |
| Around it | app, panel, pad, finale, picker, help, modal, labels |
| What the tests share | helpers.tests, and the models slow_model.tests and listener.tests |

A file's tests and styles are beside it, under the same name. site/windows.css has every style that depends on the window's size, and test/support has what the scripts share.

The page uses Stet's look, dialog, toasts, shortcuts, icons and undo. It leaves out extra/zoomable, since a drag there pans and here it opens wings, and the largest roost fits a phone. It leaves out tabs, since the whole list of roosts is in one dialog, and tooltips, since the controls have their names on them.
