// Home ranges from collar fixes, for a mapping job in C. These functions are the whole interface.
//
// Each one checks all of its input before it writes anything, and reports bad input as a Problem.
// The types have no `where`, because breaking one would stop the job's process.

import ./src/problem { Problem }
import ./src/track { Fix }

// Checks a record as the other functions do, so that the job can reject a download early.
export fn check_fixes(fixes: [Fix]) fails Problem {
  claim succeeds == track.is_valid(fixes)

  track.check(fixes)
}

// Says what went wrong in a sentence, for the job's log.
export fn describe(problem: Problem) -> Text { "{problem}" }
