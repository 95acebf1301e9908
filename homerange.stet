// Home ranges from collar fixes, for a mapping job in C. These functions are the whole interface.
//
// Each one checks all of its input before it writes anything, and reports bad input as a Problem.
// The types have no `where`, because breaking one would stop the job's process.

import ./src/motion { Motion }
import ./src/problem { Problem }
import ./src/track { Fix }

// Checks a record as the other functions do, so that the job can reject a download early.
export fn check_fixes(fixes: [Fix]) fails Problem {
  claim succeeds == track.is_valid(fixes)

  track.check(fixes)
}

// Estimates how erratically the animal moves, by withholding each fix that's within `max_gap`
// seconds of both its neighbours, and predicting it from them.
export fn estimate_motion(fixes: [Fix], max_gap: Int) -> Motion fails Problem {
  track.check(fixes)
  if max_gap < 0 { fail :negative_gap }
  motion.estimate(fixes, max_gap)
}

// Says what went wrong in a sentence, for the job's log.
export fn describe(problem: Problem) -> Text { "{problem}" }
