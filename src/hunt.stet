// One hunt, from the first step until the beacon is found or the light fails.
import ./compass { Degrees }
import ./dealer { Course }
import ./effort
import ./forest { Forest }
import ./grid { Side, Tile }
import ./logbook { Bearing, Call, Line, Readings }
import ./meter { Reception }
import ./radio { Source }
import ./route
import ./scoring { Mark, Score }

part proofs/hunt

// A search covers the tiles up to this far from the player, including diagonally.
pub const search_radius = 1

// A turn is in notches, clockwise.
pub type Action = walk(Side) | turn(i8) | plot | search | give_up
pub type Status = hunting | found | benighted | gave_up

// `course` is private, since it says where the beacon is.
pub type Hunt {
  course: Course,
  pub readonly status: Status = :hunting,
  pub readonly position: Tile,
  pub readonly heading: Degrees = 0,
  pub readonly seconds_left: Size,
  pub readonly bearings: List<Bearing> = [],
  // The headings that the player has listened to since arriving on this tile.
  pub readonly swept: Set<Degrees> = Set.of([0]),
  pub readonly visited: Set<Tile>,
  pub readonly searches: List<Tile> = [],
}
  // The player is never in rock or off the map.
  claim @course.woods.is_walkable(@position)
  claim @seconds_left <= @course.daylight
  claim if @status is :hunting { @seconds_left > 0 }
  claim if @status is :benighted { @seconds_left == 0 }
  claim @swept.has(@heading)
  claim every bearing in @bearings { @course.woods.has(bearing.from) }

pub fn Hunt.new(take course: Course) -> Hunt {
  claim identical(result.course, course) and result.status is :hunting
  claim result.position == course.start and result.seconds_left == course.daylight
  claim result.bearings.is_empty()

  (position, seconds_left) = (course.start, course.daylight)
  Hunt { course, position, seconds_left, visited: Set.of([position]) }
}

pub fn Hunt.woods(self) -> read Forest { @course.woods }

pub fn Hunt.daylight(self) -> Int { @course.daylight }

pub fn Hunt.lines(self) -> List<Line> { @bearings.map(bearing => bearing.line()) }

// Whether the two hunts are the same in everything but where the beacon is, and so what was heard.
pub spec fn Hunt.differs_only_in_beacon(self, other: Hunt) -> Bool {
  identical(@course.woods, other.course.woods)
    and @course.start == other.course.start
    and @course.daylight == other.course.daylight
    and @status == other.status
    and @position == other.position
    and @heading == other.heading
    and @seconds_left == other.seconds_left
    and @lines() == other.lines()
    and identical(@swept, other.swept)
    and identical(@visited, other.visited)
    and @searches == other.searches
}

// The times as README.md gives them. They're written out again so that a slip in `effort` is
// caught.
spec fn seconds_for(action: Action, woods: Forest, from: Tile) -> Int {
  match action {
    :walk(side) => match woods.step(from, side).map(to => woods.cover(to)) {
      some(:clearing) => 30
      some(:trees) => 60
      some(:thicket) => 150
      none => 0
    }
    :turn(_) => 10
    :plot => 60
    :search => 8 * 60
    :give_up => 0
  }
}

// Whatever is begun in daylight is finished, so the last search can still win.
pub fn Hunt.act(edit self, action: Action) {
  // Nothing moves the beacon or the cliffs, and a hunt that's over stays as it ended.
  claim identical(@course, old @course)
  claim if old @status is not :hunting { identical(self, old self) }

  // Daylight never comes back, and the player can't move, listen or search without spending some.
  claim @seconds_left <= old @seconds_left
  claim if @position != old @position or @heading != old @heading or @status != old @status {
    @seconds_left < old @seconds_left or action is :give_up
  }

  // Each action uses just the time that README.md gives for it, and night falls when none is left.
  claim if old @status is :hunting {
    @seconds_left == max(old @seconds_left - seconds_for(action, @course.woods, old @position), 0)
  }

  claim if old @status is :hunting { (@status is :gave_up) == (action is :give_up) }

  // Only a turn moves the antenna, by 5° a notch.
  claim if old @status is :hunting and action is :turn(notches) {
    (@heading - old @heading - 5 * Int(notches)) % 360 == 0
  } else {
    @heading == old @heading
  }

  // A new heading has to be listened to before it's on the dial, and a step clears the dial.
  claim every heading: Degrees {
    @swept.has(heading)
      == (heading == @heading or (@position == old @position and (old @swept).has(heading)))
  }

  // The player moves one tile at a time, and only by walking.
  claim if old @status is :hunting and action is :walk(side) {
    @position == (@course.woods.step(old @position, side) else (old @position))
  } else {
    @position == old @position
  }

  // A bearing records where the player stood, how the antenna pointed and what the meter showed.
  // It starts uncalled, and no action changes it.
  claim @bearings
    == if old @status is :hunting and action is :plot {
      old @bearings + [
        Bearing {
          from: old @position,
          heading: old @heading,
          readings: (old self).readings(),
          call: none,
        },
      ]
    } else {
      old @bearings
    }

  // The player wins just by searching on the beacon's tile or one of the eight around it.
  claim if old @status is :hunting {
    (@status is :found)
      == (action is :search
        and -1 <= @position.x - @course.beacon.x <= 1
        and -1 <= @position.y - @course.beacon.y <= 1)
  }

  if @status is not :hunting { return }
  seconds = match action {
    :walk(side) => {
      @position = @course.woods.step(@position, side) else return
      @visited.add(@position)
      @swept = Set.of([@heading])
      effort.walking(@course.woods.cover(@position))
    }
    :turn(notches) => {
      @heading = compass.turned(@heading, Int(notches) * compass.notch)
      @swept.add(@heading)
      effort.listening
    }
    :plot => {
      @bearings.push(Bearing { from: @position, heading: @heading, readings: @readings() })
      effort.plotting
    }
    :search => {
      @searches.push(@position)
      if @position.is_within(search_radius, @course.beacon) { @status = :found }
      effort.searching
    }
    :give_up => {
      @status = :gave_up
      0
    }
  }

  @seconds_left = max(@seconds_left - seconds, 0)
  if @seconds_left == 0 and @status is :hunting { @status = :benighted }
}

// Makes a call on a bearing, or with none takes it back.
pub fn Hunt.call(edit self, index: Size, call: Call?) {
  require index < @bearings.size

  // Nothing changes but that one call, and not even that once the hunt is over.
  claim identical(self, Hunt { ..old self, bearings: @bearings })
  claim @bearings.size == (old @bearings).size
  claim every i, before in old @bearings {
    @bearings[i]
      == if i == index and @status is :hunting { Bearing { ..before, call } } else { before }
  }

  if @status is :hunting { @bearings[index].call = call }
}

fn Hunt.reception_at(self, spot: Tile) -> Reception {
  meter.reception_at(@course.woods, @course.beacon, spot)
}

pub fn Hunt.readings(self) -> Readings {
  claim result.now == meter.reception_at(@course.woods, @course.beacon, @position).level(@heading)
  claim every (heading, level) in result.swept {
    @swept.has(heading)
      and level == meter.reception_at(@course.woods, @course.beacon, @position).level(heading)
  }

  claim every heading in @swept {
    any (listed, _) in result.swept { listed == heading }
  }

  // Only a pinned meter reads 100, which is how the log knows that it was pinned.
  claim (result.now == 100) == meter.is_pinned(@course.woods, @course.beacon, @position)

  heard = @reception_at(@position)
  Readings {
    now: heard.level(@heading),
    swept: @swept.map(heading => (heading, heard.level(heading))),
  }
}

// What a search would score if it began now and found the beacon. The calls are left out, since
// their points would tell the player which are right.
pub fn Hunt.score_if_found(self) -> Int {
  claim result == 500 + 500 * max(@seconds_left - 8 * 60, 0) / @course.daylight

  // The daylight never takes anything away, and the search always uses some.
  claim 500 <= result < 1000

  scoring.for_a_win(max(@seconds_left - effort.searching, 0), @course.daylight, marks: []).total()
}

// Whether a find could score other than `score_if_found`. It doesn't depend on which call was made.
pub fn Hunt.has_call_that_counts(self) -> Bool {
  claim result == @bearings.any(bearing => bearing.call is not none and bearing.readings.now != 100)

  logbook.standings(@bearings).any(standing => standing is :counts)
}

// What a bearing was a bearing on. It has no source if it was a stray, which was badly aimed or had
// no signal.
pub data Verdict { bearing: Bearing, source: Source? }

// `shadow` has the tiles that cliffs hid from the beacon, and `marks` has an item for each verdict.
pub data Debrief {
  beacon: Tile,
  verdicts: List<Verdict>,
  shadow: Set<Tile>,
  marks: List<Mark>,
  score: Score,
}

// This is the only way to learn where the beacon is, or whether a call is right.
pub fn Hunt.debrief(self) -> Debrief? {
  claim (result is none) == (@status is :hunting)
  claim if result is some(debrief) {
    debrief.beacon == @course.beacon
      and debrief.verdicts.size == @bearings.size
      and every i, verdict in debrief.verdicts {
        verdict.bearing == @bearings[i] and is_truthful(verdict, @course.woods, @course.beacon)
      }
  }

  // A bearing is judged by what the meter picked up, so a good one isn't written off as a stray.
  claim if result is some(debrief) {
    every verdict in debrief.verdicts {
      if verdict.bearing.from != @course.beacon {
        verdict.source
          == meter.reception_at(@course.woods, @course.beacon, verdict.bearing.from)
            .source_along(verdict.bearing.heading)
      }
    }
  }

  claim if result is some(debrief) {
    every verdict in debrief.verdicts { is_right_if_pinned(verdict, @course.woods, @course.beacon) }
  }

  claim if result is some(debrief) {
    every tile in @course.woods.tiles() {
      debrief.shadow.has(tile) == not @course.woods.is_clear(@course.beacon.center(), tile.center())
    }
  }

  claim if result is some(debrief) {
    debrief.marks.size == @bearings.size and every i, mark in debrief.marks {
      is_fair(mark, debrief.verdicts[i], logbook.standings(@bearings)[i] is :counts)
    }
  }

  // Only a win scores, and no calls can cost the player as much as the find earned.
  claim if result is some(debrief) {
    if @status is :found {
      300 <= debrief.score.total() <= 1200
    } else {
      debrief.score.total() == 0
    }
  }

  claim if result is some(debrief) and @status is :found {
    debrief.score.find == 500
      and debrief.score.daylight == 500 * @seconds_left / @course.daylight
      and debrief.score.calls == points_for(debrief.marks)
      and debrief.score.total() == 500 + debrief.score.daylight + debrief.score.calls
  }

  if @status is :hunting { return none }
  (woods, beacon) = (@course.woods, @course.beacon)
  verdicts = @bearings.map(bearing => judge(bearing, woods, beacon))
  standings = logbook.standings(@bearings)
  marks = List.filled_by(
    verdicts.size,
    i => scoring.mark(standings[i], @bearings[i].call, verdicts[i].source),
  )
  score = if @status is :found {
    scoring.for_a_win(@seconds_left, @course.daylight, marks)
  } else {
    Score {}
  }

  Debrief {
    beacon,
    verdicts,
    shadow: Set.of(
      woods.tiles().filter(tile => not woods.is_clear(beacon.center(), tile.center()))
    ),
    marks,
    score,
  }
}

// A call that counts is right just if it's the verdict, so any call on a stray is wrong.
spec fn is_fair(mark: Mark, verdict: Verdict, counts: Bool) -> Bool {
  call = verdict.bearing.call else return mark is :uncalled
  if not counts { return mark is :not_counted }
  is_the_verdict = match call {
    :true => verdict.source is some(:true)
    :echo => verdict.source is some(:echo(_))
  }

  if is_the_verdict { mark is :right } else { mark is :wrong }
}

// The points as README.md gives them.
spec fn points_for(marks: [Mark]) -> Int {
  sum = 25 * marks.count(mark => mark is :right) - 25 * marks.count(mark => mark is :wrong)
  max(-200, min(sum, 200))
}

fn judge(bearing: Bearing, woods: Forest, beacon: Tile) -> Verdict {
  require woods.has(bearing.from), woods.is_walkable(beacon)
  claim result.bearing == bearing and is_truthful(result, woods, beacon)
  claim is_right_if_pinned(result, woods, beacon)
  claim if bearing.from != beacon {
    result.source == meter.reception_at(woods, beacon, bearing.from).source_along(bearing.heading)
  }

  // There's no direction to the beacon from its own tile, but every line from there meets it.
  if bearing.from == beacon { return Verdict { bearing, source: :true } }
  Verdict {
    bearing,
    source: meter.reception_at(woods, beacon, bearing.from).source_along(bearing.heading),
  }
}

// A line that's judged true meets a beacon that was in sight. One that's judged an echo points
// at a real cliff, which was in sight of both the beacon and the player.
spec fn is_truthful(verdict: Verdict, woods: Forest, beacon: Tile) -> Bool {
  from = verdict.bearing.from.center()
  match verdict.source {
    none => true
    some(:true) => woods.is_clear(beacon.center(), from) and meets(verdict.bearing, beacon)
    some(:echo(face)) => woods.rocks.has(face.rock)
      and woods.is_clear(beacon.center(), face.middle())
      and woods.is_clear(face.middle(), from)
      and points_at(verdict.bearing, face.middle())
  }
}

// A pinned meter shows nothing but the beacon, so no cliff is to blame for a line that's plotted
// there. It's true if it meets the beacon, and is otherwise a stray.
spec fn is_right_if_pinned(verdict: Verdict, woods: Forest, beacon: Tile) -> Bool {
  bearing = verdict.bearing
  if not meter.is_pinned(woods, beacon, bearing.from) { return true }
  if meets(bearing, beacon) { verdict.source == :true } else { verdict.source is none }
}

spec fn meets(bearing: Bearing, tile: Tile) -> Bool {
  bearing.from == tile or points_at(bearing, tile.center())
}

spec fn points_at(bearing: Bearing, target: grid.Point) -> Bool {
  compass.angle_between(bearing.heading, compass.direction(bearing.from.center(), target)) <= 20
}
