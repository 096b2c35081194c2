// What each key does. This module uses no clock, terminal or source of chance, so a walk depends
// only on its seed and its keys.
import ./browser { Browser, Topic }
import ./compass { Bearing }
import ./geometry { Place, map_height, map_width }
import ./mountain
import ./review { is_review_of }
import ./route { Route }
import ./walk { Walk, is_same_but_for_figures }

// Each key has a letter. The arrows, Enter and Esc are other names for some of them.
pub table Key   | letter: Char {
  up            | 'w'
  down          | 's'
  left          | 'a'
  right         | 'd'
  far_up        | 'W'
  far_down      | 'S'
  far_left      | 'A'
  far_right     | 'D'
  zoom          | 'z'
  figures       | 'f'
  mark          | 'm'
  cancel        | 'x'
  top           | 't'
  give_up       | 'g'
  yes           | 'y'
  next_mountain | 'n'
}

pub fn key_for(letter: Char) -> Key? { Key.all.first_where(key => key.letter == letter) }

// The pencil moves in metres and not in cells, so that the terminal's size can't change a walk.
const pencil_step = 20
const far_pencil_step = 100

pub type Mode = walking | marking(pencil: Place) | confirming(Ending) | reviewing(Browser)

pub type Ending = on_top | giving_up

// Keys written as their letters, which is how a walk is passed on.
pub type Letters = Text
  where it.chars.all(letter => key_for(letter) is not none),
    "may only have the letters wasdWASDzfmxtgyn"

pub fn keys_of(letters: Letters) -> List<Key> {
  letters.chars.map(letter => key_for(letter) else panic("Letters holds only keys"))
}

pub type App {
  // Every key that has been pressed on this mountain.
  pub readonly letters: Text = "",
  pub readonly mode: Mode = :walking,
  pub readonly walk: Walk,
  pub readonly heading: Bearing = 0,
  pub readonly is_zoomed: Bool = false,
  // Whether the last key was a step into the fence.
  pub readonly is_at_fence: Bool = false,
}
  // Whatever keys she presses, the review is open just when the walk is over, and is of that walk.
  claim (@mode is :reviewing(_)) == @walk.is_over
  claim if @mode is :reviewing(browser) { is_review_of(@walk, browser.review) }

pub fn App.new(seed: u64, route: Route = :ascent) -> App uses nothing {
  App { walk: Walk(seed, mountain.invent(seed), route) }
}

pub fn replay(seed: u64, letters: Letters, route: Route = :ascent) -> App uses nothing {
  var app = App(seed, route)
  for key in keys_of(letters) { app.press(key) }
  app
}

pub fn App.press(edit self, key: Key) uses nothing {
  // The harm that must never happen: an f that moves her, turns her or moves the pencil.
  claim if key is :figures {
    is_same_but_for_figures(old @walk, @walk)
      and @heading == old @heading
      and if old @mode is :marking(pencil) { @mode is :marking(now) and now == pencil }
  }

  // Until the review, only f hides or shows the figures, and not when it answers no.
  claim if old @mode is not :reviewing(_) {
    (@walk.are_figures_hidden != old @walk.are_figures_hidden)
      == (key is :figures and old @mode is not :confirming(_))
  }

  @letters.push_char(key.letter)
  if key is :top and @walk.route is :descent { return }

  @is_at_fence = false
  if key is :zoom { @is_zoomed = not @is_zoomed }
  match @mode {
    :walking => @press_walking(key)
    :marking(pencil) => @press_marking(key, pencil)
    :confirming(ending) => if key is :yes { @finish(ending) } else { @mode = :walking }
    :reviewing(browser) => if key is :next_mountain {
      self = App(@walk.seed +% 1, @walk.route)
    } else {
      @mode = :reviewing(Browser { ..browser, page: page_after(browser, key) })
    }
  }
}

fn App.press_walking(edit self, key: Key) {
  proved require @mode is :walking

  match key {
    :up | :far_up => {
      @is_at_fence = @walk.step(@heading) is :fence
      if @walk.is_over { (@mode, @is_zoomed) = (summary_of(@walk), false) }
    }
    :down | :far_down => @turn(180)
    :left => @turn(-10)
    :right => @turn(10)
    :far_left => @turn(-90)
    :far_right => @turn(90)
    :figures => @walk.toggle_figures()
    // Starting the pencil anywhere else would do her navigating for her.
    :mark => @mode = :marking(@walk.notebook.last_mark().place)
    :top => @mode = :confirming(:on_top)
    :give_up => @mode = :confirming(:giving_up)
    else => {}
  }
}

fn App.turn(edit self, degrees: Int) { @heading = (@heading + degrees).floor_mod(360) }

fn App.press_marking(edit self, key: Key, pencil: Place) {
  proved require @mode is :marking(_)

  match key {
    :mark => {
      @walk.mark(pencil)
      @mode = :walking
    }
    :cancel => @mode = :walking
    :figures => @walk.toggle_figures()
    else => {
      (east, north) = pencil_move(key)
      @mode = :marking(Place {
        east: (pencil.east + east).clamp(0, map_width),
        north: (pencil.north + north).clamp(0, map_height),
      })
    }
  }
}

table pencil_move(key: Key) -> (Int, Int) {
  :up        => (0, pencil_step)
  :down      => (0, -pencil_step)
  :left      => (-pencil_step, 0)
  :right     => (pencil_step, 0)
  :far_up    => (0, far_pencil_step)
  :far_down  => (0, -far_pencil_step)
  :far_left  => (-far_pencil_step, 0)
  :far_right => (far_pencil_step, 0)
  else       => (0, 0)
}

fn App.finish(edit self, ending: Ending) {
  match ending {
    :on_top => @walk.claim_top()
    :giving_up => @walk.give_up()
  }

  (@mode, @is_zoomed) = (summary_of(@walk), false)
}

fn summary_of(ended: Walk) -> Mode {
  finished = review.of(ended) else panic("the walk has just ended")
  :reviewing(Browser { review: Frozen.of(finished) })
}

fn page_after(browser: Browser, key: Key) -> Topic {
  match key {
    :left | :far_left => browser.previous_page()
    :right | :far_right => browser.next_page()
    :up | :far_up => browser.with_clue_moved(-1)
    :down | :far_down => browser.with_clue_moved(1)
    else => browser.page
  }
}
