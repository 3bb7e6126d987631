# Room to Spread Their Wings

A logic puzzle for the browser. Fruit bats hang in a honeycomb of branches, and each needs the cells on two opposite sides to be empty before it can unfold. Some show the wave that they leave in, and others show which way their wings open. Work out both for every bat, and then watch the roost empty into the night.

Pick a bat, and give it a wave and wings from the pad. You can also drag across a bat to open its wings, or use the keys that **How to play** lists. **Hint** shows where to look, then explains why, and only then fills the answer in. There are four lessons, 72 roosts in three sizes, and a new one every night. Each has its own address to share, and your games are kept in the browser.

It's written in Stet, as HTML and SVG. Stet's pages are experimental, and this one has been tried only in Chromium.

    stet run --watch    # serves it at http://127.0.0.1:8080, with Node 22.15 or later
    stet test           # runs the tests, some of them in Chromium
    stet prove          # proves the claims
    stet release        # writes the site to site/dist

## The rules that it keeps

These are proved, for every roost and not just those on the list. A roost here is one of at most 99 waves, and the largest on the page has 61 cells.

- **A bat leaves exactly one wave after the last bat blocking it,** or in the first if nothing does. So each wave is just the bats that have room.
- **No roost is deadlocked.** There's no group of bats in which each waits for another.
- **A puzzle has exactly one answer.** The solver is proved never to rule out a roost that fits the clues. Each puzzle is checked as it's made, and is refused unless that solver finishes it with no guessing.
- **Wings that the order of departure can't reveal are given.** This too is checked on every puzzle as it's made.
- **Clues can't be changed,** by a move or by a saved game.
- **A game is won just when every bat has both facts right.**
- **The red warning is never a false alarm.** If all your marks could be true, no bat is flagged. A bat whose number is wrong for its wings is always flagged once its blockers have numbers.
- **A hint never gives a wrong fact, or calls a right mark wrong.** While a number or wings are wrong, it points out a mistake instead.

These are only tested:

- That the setter always comes up with a puzzle that passes those checks. Every roost on the list is tried, and a few nights.
- That there's always a hint to give, and the words that explain it.
- Which cells are neighbors. The proofs take that from comb.stet, and tests compare whole roosts with a separate model that plays out the evening.
- All that the page draws and does: which bats show the warning, the pad, keys, dragging, Undo, saving, addresses and the order of the flight.

The colors and the motion of the flight were only checked by eye.

## Choices that the brief left open

- Gaps in the comb and the sky around it count as empty. A bat shows at most one clue, and many show none.
- The pad offers only as many waves as the roost takes, though no puzzle relies on knowing that.
- A solved roost is locked until you start it over, and stays solved on the list after that.
- Tonight's roost goes by the device's date, and a link can name any night.
- Undo lasts until you reload, open another roost or play in another tab.
- A roost is made from its name each time, so a change to the setter changes what old links and saved games refer to. A test pins one roost to catch that.

## Where things are, in site/src

| Job | Files |
|-|-|
| The rule | comb, roost, marks |
| Solving | notes has the inferences, which solver and hints are both made of. explain puts them in words |
| Making puzzles | grow, setter, puzzle, lessons, sketch, catalog |
| Playing | game, clashes, progress, steering |
| The page's state | session, address, coach, dusk, keys, dragging |
| The picture | board, bat, branches, flight, sky, layout |
| Around it | app, panel, pad, finale, picker, help, modal, labels |

The page uses Stet's look, dialog, toasts, shortcuts, icons and undo. It leaves out extra/zoomable, since a drag there pans and here it opens wings, and the largest roost fits a phone. It leaves out tabs, since the whole list of roosts fits in one dialog, and tooltips, since the controls have their names on them.
