// A drag across a bat, which opens its wings along the drag's line when the pointer is let go.
import browser
import ./comb { Axis, Cell }
import ./playing
import ./session
import ./steering { axis_of_drag }

data Drag { cell: Cell, pointer: Int, x: F64, y: F64, axis: Axis? = none }

var drag: Drag? = none

// The way that this bat's wings would open if the drag ended now.
pub fn preview(cell: Cell) -> Axis? {
  if @drag is some(drag) and drag.cell == cell { drag.axis } else { none }
}

pub fn begin(cell: Cell, event: PointerEvent) {
  if @drag is not none or is_second_finger(event) { return }
  playing.select(cell)
  if event.button == 0 and session.game.clue(cell).wings is none {
    @drag = Drag { cell, pointer: event.id, x: event.client_x, y: event.client_y }
  }
}

// The first finger may be anywhere, and needn't be dragging, so only the browser knows of it.
fn is_second_finger(event: PointerEvent) -> Bool {
  event.touch and browser.event_of(event.handle)?.as<browser.PointerEvent>()?.is_primary == false
}

// Only an unbroken drag writes wings, and this has every way that one can end. It listens to the
// whole window, since once a release has been missed, the pointer's events may go to any element.
task follow_the_drag {
  run while @drag is not none

  // The drag goes on for as long as its pointer's main button is down.
  window.on_pointermove(event => if is_dragging(event) {
    aim(event)
    if not is_held(event) { end(event) }
  })

  window.on_pointerup(event => if is_dragging(event) { end(event) })

  // If its pointer is pressed again, its release was missed. This is heard before the press gets to
  // a bat, which can then begin a new drag.
  window.on_pointerdown(event => if is_dragging(event) { drop() }, capture: true)

  // Another pointer means a pinch. This is heard afterward, so that press begins nothing.
  window.on_pointerdown(event => if not is_dragging(event) { drop() })

  // The browser takes the pointer over, or the player leaves the window or the tab.
  window.on_pointercancel(event => if is_dragging(event) { drop() })
  window.on_blur(_ => drop())
  document.on_visibilitychange(_ => drop())

  // The bat goes, because another roost is opened or this one is solved.
  roost = copy session.id
  await until session.id != roost or session.is_solved
  drop()
}

fn is_dragging(event: browser.PointerEvent) -> Bool { @drag?.pointer == event.pointer_id }

fn is_held(event: browser.PointerEvent) -> Bool { event.buttons & 1 == 1 }

fn aim(event: browser.PointerEvent) {
  if edit @drag is some(drag) {
    drag.axis = axis_of_drag(event.client_x - drag.x, event.client_y - drag.y)
  }
}

// The main button is up. The wings are written only if this event is its release, which comes as a
// move while another button is down. Otherwise the page has missed that.
fn end(event: browser.PointerEvent) {
  is_release = event.button == 0 and (event.type == "pointerup" or event.buttons != 0)
  if @drag.take() is some(ended) and is_release and ended.axis is some(axis) {
    playing.select(ended.cell)
    playing.play(:set_wings(axis))
  }
}

fn drop() { @drag = none }
