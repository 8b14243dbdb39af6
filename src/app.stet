// The state of the interface, and what the player can do to it. It knows nothing about the screen.
import ./compass
import ./dealer
import ./hunt { Action, Hunt }
import ./landscape { Extent }

// Seeds are short enough to read out to a friend.
pub const seed_count = 1_000_000

pub type Seed = Int where 0 <= it < seed_count

// `notice` is about the last action, and the next one replaces it.
pub data App { seed: Seed, game: Hunt, notice: Text = "" }

pub fn App.new(seed: Seed, extent: Extent) -> App {
  App { seed, game: Hunt(dealer.deal(seed, extent).course) }
}

pub fn App.act(edit self, action: Action) {
  @notice = notice_for(@game, action)
  @game.act(action)
}

// What to tell the player about an action that they're about to take, if the hunt then goes on.
fn notice_for(game: Hunt, action: Action) -> Text {
  match action {
    :walk(side) if game.woods().step(game.position, side) is none => {
      is_cliff = game.position.neighbor(side) is some(tile) and game.woods().has(tile)
      if is_cliff { "The cliff is too steep to climb." } else { "That's the edge of the forest." }
    }
    :plot => "Bearing {game.bearings.size + 1} is plotted at {compass.label(game.heading)}. Cross it from somewhere else."
    else => ""
  }
}
