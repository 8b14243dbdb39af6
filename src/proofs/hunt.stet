// Ties the dealer's reckoning, and the score that's shown during a hunt, to what `Hunt.act` really
// charges. Nothing in the game calls this.
part of hunt

// A player who walks a fair solution wins, however they spend up to 40 minutes on turning the
// antenna and plotting at its two spots.
pub fn fair_hunts_are_won(
  course: Course,
  solution: dealer.Solution,
  at_first: [Action],
  at_second: [Action],
) -> Bool {
  claim if dealer.can_be_won(course, solution)
      and only_takes_bearings(at_first)
      and only_takes_bearings(at_second)
      and time_on_bearings(at_first) + time_on_bearings(at_second) < 40 * 60 {
    result
  }

  var game = Hunt.new(course)
  walk_along(edit game, solution.to_first)
  take_bearings(edit game, at_first)
  walk_along(edit game, solution.to_second)
  take_bearings(edit game, at_second)
  walk_along(edit game, solution.to_beacon)
  game.act(:search)
  game.status is :found
}

spec fn only_takes_bearings(actions: [Action]) -> Bool {
  every action in actions { action is :turn(_) | :plot }
}

spec fn time_on_bearings(actions: [Action]) -> Int {
  claim result >= 0

  actions.sum(action => if action is :plot { 60 } else { 10 })
}

fn walk_along(edit game: Hunt, steps: [Side]) {
  spec woods = (old game).course.woods
  spec start = (old game).position
  spec daylight = (old game).seconds_left
  spec is_in_reach = (old game).status is :hunting
    and route.end_of(woods, start, steps) is not none
    and route.seconds_of(woods, start, steps) < daylight
  claim identical(game.course, old game.course)
  claim if is_in_reach {
    game.status is :hunting
      and route.end_of(woods, start, steps) == game.position
      and game.seconds_left == daylight - route.seconds_of(woods, start, steps)
  }

  for at, side in steps {
    invariant if is_in_reach {
      game.status is :hunting
        and route.end_of(woods, start, steps[..at]) == game.position
        and game.seconds_left == daylight - route.seconds_of(woods, start, steps[..at])
    }

    proof route.first_steps_can_be_walked(woods, start, steps, at + 1)
    game.act(:walk(side))
  }
}

fn take_bearings(edit game: Hunt, actions: [Action]) {
  spec daylight = (old game).seconds_left
  spec is_in_time = (old game).status is :hunting
    and only_takes_bearings(actions)
    and time_on_bearings(actions) < daylight
  claim identical(game.course, old game.course)
  claim if is_in_time {
    game.status is :hunting
      and game.position == old game.position
      and game.seconds_left == daylight - time_on_bearings(actions)
  }

  for at, action in actions {
    invariant if is_in_time {
      game.status is :hunting
        and game.position == old game.position
        and game.seconds_left == daylight - time_on_bearings(actions[..at])
    }

    game.act(action)
  }
}

// A search that wins scores what was shown just before it, plus the points for the calls. If no
// call counts, it scores just what was shown.
pub fn a_find_scores_what_was_shown(take game: Hunt) -> Bool {
  require game.status is :hunting
  claim result

  shown = game.score_if_found()
  is_warned = game.has_call_that_counts()
  game.act(:search)
  if game.status is not :found { return true }

  debrief = game.debrief() else return false
  debrief.score.total() == shown + debrief.score.calls and (is_warned or debrief.score.calls == 0)
}
