// What each key does. This module uses no clock, terminal or source of chance, so a walk depends
// only on its seed and its keys.
import ./compass { Bearing }
import ./mountain
import ./walk { Walk }

// Each key has a letter. The arrows, Enter and Esc are other names for some of them.
pub table Key | letter: Char {
  up          | 'w'
  down        | 's'
  left        | 'a'
  right       | 'd'
  far_up      | 'W'
  far_down    | 'S'
  far_left    | 'A'
  far_right   | 'D'
  zoom        | 'z'
}

pub fn key_for(letter: Char) -> Key? { Key.all.first_where(key => key.letter == letter) }

pub type App {
  pub readonly walk: Walk,
  pub readonly heading: Bearing = 0,
  pub readonly is_zoomed: Bool = false,
  // Whether the last key was a step into the fence.
  pub readonly is_at_fence: Bool = false,
}

pub fn App.new(seed: u64) -> App uses nothing { App { walk: Walk(seed, mountain.invent(seed)) } }

pub fn App.press(edit self, key: Key) uses nothing {
  @is_at_fence = false
  if key is :zoom { @is_zoomed = not @is_zoomed }
  @press_walking(key)
}

fn App.press_walking(edit self, key: Key) {
  match key {
    :up | :far_up => @is_at_fence = @walk.step(@heading) is :fence
    :down | :far_down => @turn(180)
    :left => @turn(-10)
    :right => @turn(10)
    :far_left => @turn(-90)
    :far_right => @turn(90)
    else => {}
  }
}

fn App.turn(edit self, degrees: Int) { @heading = (@heading + degrees).floor_mod(360) }
