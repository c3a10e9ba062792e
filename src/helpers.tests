import ./rows { Held }

// Returns each problem that holds up `action`, after its line if it has one.
pub fn problems_of(action: fn() fails Held) -> List<Text> {
  action() catch held {
    return held.problems.map(problem => {
      if problem.line is some(line) { "{line}: {problem.message}" } else { problem.message }
    })
  }

  []
}
