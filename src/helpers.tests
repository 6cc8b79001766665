// What the tests of several modules share.
import ./source { Problem }

// Each of these is a whole line, so the music that follows one starts on line 2.
pub const two_four = "time 2/4 = 1/4 + 1/4\n"
pub const three_four = "time 3/4 = 1/4 + 1/4 + 1/4\n"
pub const six_eight = "time 6/8 = 3/8 + 3/8\n"

// Returns a problem's line, column and message, as in "2:5: a rest can't be tied".
pub fn with_place(problem: Problem) -> Text {
  "{problem.at.line}:{problem.at.column}: {problem.message}"
}
