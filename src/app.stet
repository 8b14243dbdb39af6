// The state of the interface, and what the player can do to it. It knows nothing about the screen.
import ./compass
import ./dealer
import ./hunt { Action, Debrief, Hunt }
import ./landscape { Extent }
import ./logbook { Call }

// Seeds are short enough to read out to a friend.
pub const seed_count = 1_000_000

pub type Seed = Int where 0 <= it < seed_count

// `notice` is about the last action, and the next one replaces it. `chosen` is the index of a
// bearing. During the hunt, there's one just while the log is open. `debrief` comes when the hunt
// is over, and is kept because it's too slow to work out for every frame.
pub data App {
  seed: Seed,
  game: Hunt,
  notice: Text = "",
  chosen: Size? = none,
  debrief: Debrief? = none,
  dialog: Dialog? = none,
}

pub type Dialog = help | leaving

pub fn App.new(seed: Seed, extent: Extent) -> App {
  claim result.game.status is :hunting and result.debrief is none

  App {
    seed,
    game: Hunt(dealer.deal(seed, extent).course),
    notice: "A beacon is transmitting. Turn the antenna to find where it's loudest.",
  }
}

pub fn App.next_forest(self, extent: Extent) -> App { App((@seed + 1) % seed_count, extent) }

pub fn App.act(edit self, action: Action) {
  // The debrief, which shows the beacon, opens when the hunt ends and no sooner.
  claim if @game.status is :hunting {
    identical(@debrief, old @debrief)
  } else {
    @debrief is not none
  }

  @notice = notice_for(@game, action)
  @game.act(action)
  debrief = @game.debrief() else return
  first_echo = debrief.verdicts.find_where(verdict => verdict.source is some(:echo(_)))
  @chosen = if debrief.verdicts.is_empty() { none } else { first_echo else 0 }
  @debrief = debrief
}

pub fn App.open_log(edit self) {
  @chosen = @newest()
  @notice = if @chosen is none { "The log is empty. Plot a bearing with Space." } else { "" }
}

pub fn App.shut_log(edit self) { @chosen = none }

pub fn App.move_choice(edit self, by: Int) {
  if @chosen is some(index) { @chosen = (index + by).floor_mod(@game.bearings.size) }
}

// A call goes to the bearing that's chosen in the log, or with the log shut, to the newest.
pub fn App.call(edit self, call: Call?) {
  index = @chosen else @newest() else {
    @notice = "There's no bearing to call. Plot one with Space."
    return
  }

  @game.call(index, call)
  if @chosen is none { @notice = describe_call(@game, index) }
}

pub fn describe_call(game: Hunt, index: Size) -> Text {
  "Bearing {index + 1} is {call_phrase(game.bearings[index].call)}"
    + match logbook.standings(game.bearings)[index] {
      :uncalled | :counts => "."
      :pinned => ", which doesn't count: the meter was pinned."
      :repeats(earlier) => ", which doesn't count: it repeats bearing {earlier + 1}."
    }
}

table call_phrase(call: Call?) -> Str {
  some(:true) => "called true"
  some(:echo) => "called an echo"
  none        => "uncalled"
}

fn App.newest(self) -> Size? { Size.of(@game.bearings.size - 1) }

pub fn describe_verdict(debrief: Debrief, chosen: Size?) -> Text {
  index = chosen else return "You plotted no bearings."
  "Bearing {index + 1} " + match debrief.verdicts[index].source {
    some(:true) => "was true: the signal came straight from the beacon."
    some(:echo(_)) => "was an echo: the signal bounced off the marked cliff."
    none => "was a stray: it didn't point along the signal on the meter."
  }
}

// What to tell the player about an action that they're about to take, if the hunt then goes on.
fn notice_for(game: Hunt, action: Action) -> Text {
  match action {
    :walk(side) if game.woods().step(game.position, side) is none => {
      is_cliff = game.position.neighbor(side) is some(tile) and game.woods().has(tile)
      if is_cliff { "The cliff is too steep to climb." } else { "That's the edge of the forest." }
    }
    :plot => "Bearing {game.bearings.size + 1} is plotted at {compass.label(game.heading)}. Cross it from somewhere else."
    :search => "You search the ground all around you. The beacon isn't here."
    else => ""
  }
}
