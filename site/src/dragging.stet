// A drag across a bat, which opens its wings along the drag's line when the pointer is let go.
import browser
import ./comb { Axis, Cell }
import ./playing
import ./session
import ./steering { axis_of_drag }

data Drag { cell: Cell, pointer: Int, x: F64, y: F64, axis: Axis? = none }

var drag: Drag? = none

// The bat that was pressed may no longer be there to hear the pointer being let go.
task drop_with_the_bat {
  restart on session.id, session.is_solved

  cancel()
}

// The page can miss a release, and the pointer's next events may then go to any element, or to
// another tab.
task drop_if_broken {
  run while @drag is not none

  // This runs before a bat hears the press, and begins a new drag.
  window.on_pointerdown(event => if is_dragging(event.pointer_id) { cancel() }, capture: true)
  window.on_pointermove(event => check_button(event))
  await Window.wait_for(["blur", "visibilitychange"])
  cancel()
}

fn is_dragging(pointer: Int) -> Bool { @drag?.pointer == pointer }

fn check_button(move: browser.PointerEvent) {
  is_main_button_down = move.buttons & 1 == 1
  if is_main_button_down or not is_dragging(move.pointer_id) { return }

  // While another button is down, the main one's release comes as a move.
  if move.buttons != 0 and move.button == 0 { write_wings() } else { cancel() }
}

// The way that this bat's wings would open if the drag ended now.
pub fn preview(cell: Cell) -> Axis? {
  if @drag is some(drag) and drag.cell == cell { drag.axis } else { none }
}

pub fn begin(cell: Cell, event: PointerEvent) {
  if is_second_finger(event) { return }
  playing.select(cell)
  if event.button == 0 and session.game.clue(cell).wings is none {
    @drag = Drag { cell, pointer: event.id, x: event.client_x, y: event.client_y }
  }
}

// Two fingers mean a pinch, but the browser doesn't cancel a drag that's already under way.
pub fn cancel_if_pinching(event: PointerEvent) {
  if is_second_finger(event) { cancel() }
}

// The first finger may be anywhere, and needn't be dragging, so only the browser knows of it.
fn is_second_finger(event: PointerEvent) -> Bool {
  if @drag is some(drag) and drag.pointer != event.id { return true }
  event.touch and browser.event_of(event.handle)?.as<browser.PointerEvent>()?.is_primary == false
}

pub fn follow(event: PointerEvent) {
  if edit @drag is some(drag) and drag.pointer == event.id {
    drag.axis = axis_of_drag(event.client_x - drag.x, event.client_y - drag.y)
  }
}

pub fn end(event: PointerEvent) {
  if not is_dragging(event.id) { return }
  if event.button == 0 { write_wings() } else { cancel() }
}

fn write_wings() {
  ended = @drag.take() else return
  axis = ended.axis else return
  playing.select(ended.cell)
  playing.play(:set_wings(axis))
}

pub fn cancel() { @drag = none }
