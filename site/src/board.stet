// The roost as it's played.
import ./bat { Bat, WaveBadge }
import ./branches { Branches }
import ./coach
import ./comb { Axis, Cell }
import ./dragging
import ./dusk
import ./explain { Explanation }
import ./flight { Flight }
import ./labels { describe_bat, note_text }
import ./layout { Frame, frame_around, gaps, hexagon, place }
import ./marks { Mark }
import ./notes { Note }
import ./playing
import ./session

pub fn focus_bat(cell: Cell) { Window.focus("bat_{cell.q}_{cell.r}") }

pub view Board() {
  live clues = session.game.puzzle.clues
  live bats = @clues.keys()
  live cells = @bats + gaps(@clues)
  live frame = frame_around(@cells)

  <Layer frame={@frame} aria-hidden="true">
    for cell in @bats key cell {
      <path
        class="hollow"
        class.vacated={session.game.mark(cell).wave is some(wave) and wave <= dusk.wave}
        class.clashing={session.clashes.has(cell)}
        data-wave={session.game.mark(cell).wave}
        d={hexagon}
        transform={place(cell)}
      />
    }
    <Branches cells={@cells}/>
  </Layer>
  <div class="below-header">
    <Layer frame={@frame} aria-hidden="true">
      if not session.is_solved { <Wingtips cell={playing.selected}/> }
    </Layer>
  </div>
  <Layer frame={@frame} class="board" role="group" aria-label="The roost">
    if session.is_solved {
      <Flight/>
    } else {
      <path class="selection" d={hexagon} transform={place(playing.selected)}/>
      for cell in @bats key cell { <Perch cell={cell}/> }
      if coach.words is some(words) { <HintMarks words={words}/> }
    }
  </Layer>
}

// The picture is in layers so that the wingtips can stop at the header, while the vines and the
// flying bats go on past it.
view Layer(frame: Frame, children: view(), ...svg) {
  <svg class="layer" viewBox={frame.view_box()} style.max-height="{frame.height * 1.7}px" ...>
    children()
  </svg>
}

// This outlines the two cells that a bat's wings need.
view Wingtips(cell: Cell) {
  if session.game.mark(cell).wings is some(axis) {
    for tip in cell.span(axis) key tip {
      transform = "{place(tip)} scale(0.84)"
      <path class="wingtip-backing" d={hexagon} transform={transform}/>
      <path class="wingtip" d={hexagon} transform={transform}/>
    }
  }
}

view HintMarks(words: Explanation) {
  <g class="hint-marks" aria-hidden="true">
    for cross in words.crosses key cross {
      <g transform={place(cross.cell)}><CrossedOut axis={cross.axis}/></g>
    }
    for cell in words.lettered key cell {
      <g class="letter" transform={place(cell)}>
        <path d={hexagon}/>
        <rect x="-12" y="-52" width="24" height="24" rx="6"/>
        <text y="-40" dy="0.36em">{words.letter_of(cell) else ""}</text>
      </g>
    }
  </g>
}

view Perch(cell: Cell) {
  live clue = session.game.clue(cell)
  live written = session.game.mark(cell)
  live mark = Mark { ..@written, wings: dragging.preview(cell) else @written.wings }
  live is_selected = cell == playing.selected

  // With a handler for moves, even an empty one, the bat keeps the pointer that pressed it.
  <g
    class="perch"
    id="bat_{cell.q}_{cell.r}"
    transform={place(cell)}
    data-wave={@mark.wave}
    role="button"
    aria-label={describe_bat(session.game, cell)}
    aria-description={coach.words?.letter_of(cell) else session.clashes.get(cell)?.sentence()}
    aria-pressed={@is_selected}
    tabindex={if @is_selected { 0 } else { -1 }}
    on.click={playing.select(cell)}
    on.keydown.enter={playing.select(cell)}
    on.pointerdown={dragging.begin(cell, event)}
    on.pointermove={}
  >
    <path class="target" d={hexagon}/>
    for axis in session.game.crossed_axes(cell) key axis { <CrossedOut axis={axis}/> }
    <Bat mark={@mark} clue={@clue}/>
    if @mark.wave is some(wave) {
      <WaveBadge wave={wave} is_given={@clue.wave is not none}/>
    }
    if session.game.sheet.notes.get(cell) is some(note) { <NoteTag note={note}/> }
    if session.clashes.has(cell) { <Alarm/> }
  </g>
}

view NoteTag(note: Note) {
  <g class="note">
    <rect x="-23" y="-13" width="46" height="26" rx="3"/>
    <text dy="0.36em">{note_text(note)}</text>
  </g>
}

view Alarm() {
  <g class="alarm" transform="translate(0 -38)"><circle r="10"/><text dy="0.36em">"!"</text></g>
}

// A small cross at each end of an axis.
view CrossedOut(axis: Axis) {
  <path class="cross" data-wings={axis.name} d="M-36 -4l8 8m0 -8l-8 8M28 -4l8 8m0 -8l-8 8"/>
}
