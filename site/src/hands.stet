// What the player's hands are doing: the keys that are held, the pointer, and the reel.
import page
import ./rules/geometry { Vector, at }
import ./rules/kite { Controls, reel_rate }
import ./rules/sky
import ./rules/wind { Line, longest_line, shortest_line }

// A key turns the kite a little less than it can turn, which makes a tap easier to judge.
const key_rudder = 0.8
const meters_per_wheel_pixel = 0.1

type Pull = left | right | let_out | take_in

// These are physical keys, so that W, A, S and D stay together on any keyboard.
table pull_of(code: Str) -> Pull? {
  "ArrowLeft" or "KeyA"  => :left
  "ArrowRight" or "KeyD" => :right
  "ArrowUp" or "KeyW"    => :let_out
  "ArrowDown" or "KeyS"  => :take_in
  else                   => none
}

var held_keys = Set<Text>()
var reel = 60.0
pub live line: Line = @reel.round().to_int_clamped(shortest_line, longest_line)

// These are the fingers that are on the sky, or else the mouse. The last one to move leads.
var pointers = List<PointerEvent>()
pub live is_pointing = not @pointers.is_empty()

// The point of the sky that the kite is being led to. It stays there when a finger is lifted.
pub var aim: Vector? = none

// Returns false if the key isn't one that flies the kite.
pub fn press(code: Str) -> Bool {
  pull = pull_of(code) else return false
  @held_keys.add(code)
  if pull is :left | :right { drop_aim() }
  true
}

pub fn release(code: Str) { @held_keys.swap_remove(code) }
pub fn set_line(meters: F64) { @reel = meters.clamp(F64(shortest_line), F64(longest_line)) }
pub fn turn_wheel(pixels: F64) { set_line(@reel - pixels * meters_per_wheel_pixel) }

pub fn let_go() {
  @held_keys = Set<Text>()
  drop_aim()
}

// A pointer has come down on the sky, or has moved over it.
pub fn point(event: PointerEvent) {
  @pointers.retain(other => event.touch and other.touch and other.id != event.id)
  @pointers.push(event)
  aim_at(at(event.x, event.y), event.width)
}

// A mouse has left the sky, or a finger has been lifted.
pub fn withdraw(event: PointerEvent) {
  @pointers.retain(other => other.id != event.id)
  if not event.touch and @pointers.is_empty() { drop_aim() }
}

// Puts the aim back under the leading pointer, once the sky has moved to this part of the window.
pub fn follow_pointer(box: page.Rect) {
  pointer = @pointers.last() else return
  aim_at(at(pointer.client_x - box.x, pointer.client_y - box.y), box.width)
}

// Takes pixels from the corner of a sky that's drawn this wide.
fn aim_at(pixels: Vector, width: F64) { @aim = pixels * (sky.width / max(width, 1.0)) }

// A pointer that's still there leads again only once it moves.
fn drop_aim() {
  @aim = none
  @pointers.clear()
}

// Winds the reel for as long as its keys have been held, and gives the controls for that time.
pub fn controls_for(ms: Int) -> Controls {
  set_line(@reel + balance(:take_in, :let_out) * reel_rate * F64(ms) / 1000.0)
  turn = balance(:left, :right)
  if turn == 0.0 and @aim is some(target) {
    return Controls { steering: :toward(target), line: @line }
  }

  Controls { steering: :rudder(turn * key_rudder), line: @line }
}

fn balance(less: Pull, more: Pull) -> F64 { strength(more) - strength(less) }

fn strength(pull: Pull) -> F64 {
  if @held_keys.any(code => pull_of(code) == pull) { 1.0 } else { 0.0 }
}
