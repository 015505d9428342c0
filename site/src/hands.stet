// What the player's hands are doing: the keys that are held, the pointer, and the reel.
import ./rules/geometry { Vector }
import ./rules/kite { Controls, reel_rate }
import ./rules/wind { Line, longest_line, shortest_line }

// A key turns the kite a little less than it can turn, which makes a tap easier to judge.
const key_rudder = 0.8
const meters_per_wheel_pixel = 0.1

type Pull = left | right | let_out | take_in

// These are physical keys, so that W, A, S and D stay together on any keyboard.
table pull_of(code: Str) -> Pull? {
  "ArrowLeft" or "KeyA"  => :left
  "ArrowRight" or "KeyD" => :right
  "ArrowUp" or "KeyW"    => :let_out
  "ArrowDown" or "KeyS"  => :take_in
  else                   => none
}

var held_keys = Set<Text>()
var reel = 60.0
pub var aim: Vector? = none
pub live line: Line = @reel.round().to_int_clamped(shortest_line, longest_line)

// Returns false if the key isn't one that flies the kite.
pub fn press(code: Str) -> Bool {
  pull = pull_of(code) else return false
  @held_keys.add(code)
  if pull is :left | :right { @aim = none }
  true
}

pub fn release(code: Str) { @held_keys.swap_remove(code) }
pub fn aim_at(point: Vector?) { @aim = point }
pub fn set_line(meters: F64) { @reel = meters.clamp(F64(shortest_line), F64(longest_line)) }
pub fn turn_wheel(pixels: F64) { set_line(@reel - pixels * meters_per_wheel_pixel) }

pub fn let_go() {
  @held_keys = Set<Text>()
  @aim = none
}

// Winds the reel for as long as its keys have been held, and gives the controls for that time.
pub fn controls_for(ms: Int) -> Controls {
  set_line(@reel + balance(:take_in, :let_out) * reel_rate * F64(ms) / 1000.0)
  turn = balance(:left, :right)
  if turn == 0.0 and @aim is some(point) {
    return Controls { steering: :toward(point), line: @line }
  }

  Controls { steering: :rudder(turn * key_rudder), line: @line }
}

fn balance(less: Pull, more: Pull) -> F64 { strength(more) - strength(less) }

fn strength(pull: Pull) -> F64 {
  if @held_keys.any(code => pull_of(code) == pull) { 1.0 } else { 0.0 }
}
