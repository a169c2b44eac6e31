// The one way in which input is refused.

pub data Problem { message: Text }

// Says where the problem is, as in "line 4" or a file's name.
pub fn Problem.at(self, place: Str) -> Problem { Problem { message: "{place}: {@message}" } }

pub fn Problem.at_line(self, number: Int) -> Problem { @at("line {number}") }

pub fn expected(what: Str, found: Str) -> Problem {
  Problem { message: "expected {what}, but found \"{found}\"" }
}
