// Which way the player is asking to go, by the keys or by the pointer.
import ./geometry { Vector }
import ./walking { Direction }

// The pointer that's held down. It's at `in_window`, and leads the player to `target` on the plan.
data Pointer { pointer_id: Int, in_window: Vector, target: Vector, is_finger: Bool }

var held_keys = Set<Text>()
var pointer: Pointer? = none

pub live target = @pointer?.target
pub live is_by_finger = @pointer?.is_finger else false
pub live is_active = @pointer is not none or not @held_keys.is_empty()

// Keys go by their position, so W, A, S and D make the same shape on any keyboard.
table push_of(code: Str) -> Vector? {
  "ArrowUp" or "KeyW"    => Vector(0.0, -1.0)
  "ArrowDown" or "KeyS"  => Vector(0.0, 1.0)
  "ArrowLeft" or "KeyA"  => Vector(-1.0, 0.0)
  "ArrowRight" or "KeyD" => Vector(1.0, 0.0)
  else                   => none
}

pub fn direction_from(front: Vector) -> Direction? {
  var push = Vector {}
  for code in @held_keys { push += push_of(code) else Vector {} }
  if push.length() > 0.0 { return walking.direction_of(push) }
  walking.direction_toward(front, try @target)
}

pub fn press_key(event: KeyEvent) {
  // A Mac doesn't report the keys that are let go while Command is held.
  if event.meta { @held_keys.clear() }
  if push_of(event.code) is none or event.ctrl or event.meta or event.alt { return }
  event.prevent_default()

  // A key goes on repeating after `let_go`, and that isn't a new press.
  if not event.repeat { @held_keys.add(event.code) }
}

pub fn release_key(event: KeyEvent) { @held_keys.swap_remove(event.code) }

// A finger would hide the table, so it can be put down anywhere, and the front copies its moves.
pub fn press_pointer(event: PointerEvent, at: Vector, front: Vector) {
  if event.button != 0 or @pointer is not none { return }
  @pointer = Pointer {
    pointer_id: event.id,
    in_window: Vector(event.client_x, event.client_y),
    target: if event.touch { front } else { at },
    is_finger: event.touch,
  }
}

// The plan can shift under a finger, so a finger's moves are measured in the window.
pub fn move_pointer(event: PointerEvent, at: Vector, centimeters_a_pixel: F64) {
  if edit @pointer is some(held) and held.pointer_id == event.id {
    in_window = Vector(event.client_x, event.client_y)
    moved = (in_window - held.in_window) * centimeters_a_pixel
    held.target = if held.is_finger { held.target + moved } else { at }
    held.in_window = in_window
  }
}

pub fn release_pointer(event: PointerEvent) {
  if @pointer?.pointer_id == event.id { @pointer = none }
}

pub fn let_go() {
  @held_keys.clear()
  @pointer = none
}

// A key that's let go while another window has the focus is never reported.
task let_go_on_blur {
  loop {
    await Window.wait_for(["blur"])
    let_go()
  }
}
