// Where a neighbor stands on a job. Only `agreed` lets it go ahead.

// A `phrase` follows the neighbor's name, and a `tone` is one of the look's classes.
pub table Stance | label: Str         | phrase: Str             | tone: Literal {
  not_asked      | "Not asked yet"    | "hasn’t been asked"     | "muted"
  thinking       | "Thinking it over" | "is thinking it over"   | "warning"
  agreed         | "Agreed"           | "has agreed"            | "success"
  declined       | "Said no"          | "said no"               | "danger"
  ask_again      | "Ask again"        | "has to be asked again" | "warning"
}
