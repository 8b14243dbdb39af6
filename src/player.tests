// Plays the game by its keys, in a Session, which runs the view with no terminal.
import colors { ColorSupport }
import extra/term_ui as ui
import extra/tui
import ./app { App }
import ./chart { Terrain }
import ./grid { Side, Tile }
import ./hunt { Hunt }
import ./logbook { Call }
import ./readback { Screen }
import ./sketch
import ./view

pub const up = "\x1b[A"
pub const down = "\x1b[B"
pub const right = "\x1b[C"
pub const left = "\x1b[D"
pub const escape = "\x1b"

pub data Player { state: App, session: ui.Session }

pub fn Player.new(picture: Str = sketch.valley, size: (Int, Int) = (80, 24)) -> Player {
  Player {
    state: App { seed: 1, game: Hunt(sketch.course_of(picture)) },
    session: ui.Session.new(size),
  }
}

// A hunt in the forest that this seed deals at 80 by 24.
pub fn Player.on_seed(seed: app.Seed) -> Player {
  Player { state: App(seed, view.extent_for(80, 24)), session: ui.Session.new((80, 24)) }
}

// A hunt for a test to generate. It begins with searches, which bring on the dusk.
pub data Outing { seed: u8, searches: Few, legs: List<Leg> } where 1 <= legs.size <= 5
pub data Leg { side: Side, steps: Few, notches: i8, call: Call? }
pub type Few = Int where 0 <= it <= 9

// The hunt may be over by the outing's end.
pub fn Player.after(outing: Outing) -> Player {
  var player = Player.on_seed(outing.seed)
  for _ in 0..outing.searches { player.state.act(:search) }
  for leg in outing.legs {
    player.state.act(:turn(leg.notches))
    player.state.act(:plot)
    player.state.call(leg.call)
    for _ in 0..leg.steps { player.state.act(:walk(leg.side)) }
  }

  player
}

// This is worked out apart from the map's own code, so that a slip there is caught.
pub fn Player.terrain_at(self, tile: Tile) -> Terrain {
  woods = @state.game.woods()
  if woods.rocks.has(tile) { return :cliff }
  match woods.cover(tile) {
    :clearing => :clearing
    :trees => :trees
    :thicket => :thicket
  }
}

fn Player.frame_after(edit self, keys: Str, depth: ColorSupport) -> tui.Frame {
  @session.send_keys(keys)
  @session.render((edit provider) => with ui.View = edit provider { view.show(edit @state, depth) })
}

// Types the keys, and returns what's then on the screen.
pub fn Player.press(edit self, keys: Str) -> Screen { Screen(@frame_after(keys, :true_color)) }

// For long runs of keys, in which _ is Space, ! is Enter, and blanks are only for reading.
pub fn Player.play(edit self, keys: Str) -> Screen {
  @press(keys.replace(" ", "").replace("_", " ").replace("!", "\r"))
}

// What a terminal with only these colors shows, once any keys are typed.
pub fn Player.screen_in(edit self, depth: ColorSupport, keys: Str = "") -> Screen {
  Screen.on_terminal(@frame_after(keys, depth), depth)
}
