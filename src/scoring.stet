// Marks the player's calls against the verdicts, and adds up what a hunt earned.
import ./logbook { Call, Standing }
import ./radio { Source }

pub const points_per_call = 25

// The calls can't add more than this, or take more away.
pub const calls_limit = 200

pub type Mark = uncalled | not_counted | right | wrong

// A bearing with no source was a stray, which neither call is right about.
pub table mark(standing: Standing, call: Call?, source: Source?) -> Mark {
  :uncalled              | _           | _              => :uncalled
  :pinned or :repeats(_) | _           | _              => :not_counted
  :counts                | some(:true) | some(:true)    => :right
  :counts                | some(:echo) | some(:echo(_)) => :right
  :counts                | _           | _              => :wrong
}

// A hunt that isn't won has 0 for each part.
pub data Score { find: Int = 0, daylight: Int = 0, calls: Int = 0 }

pub fn Score.total(self) -> Int { @find + @daylight + @calls }

// The daylight earns as much as the find does, times the share of it that's left.
pub fn for_a_win(seconds_left: Size, daylight: Int, marks: [Mark]) -> Score {
  lead = marks.count(each => each is :right) - marks.count(each => each is :wrong)
  Score {
    find: 500,
    daylight: 500 * seconds_left / daylight,
    calls: (points_per_call * lead).clamp(-calls_limit, calls_limit),
  }
}
