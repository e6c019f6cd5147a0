// Logs a lasting problem when it begins and when it ends, and not at every attempt in between.
import system

pub type Trouble { subject: Text, problem: Text? = none }

pub fn Trouble.new(subject: Str) -> Trouble { Trouble { subject } }

pub fn Trouble.report(edit self, problem: Str) {
  if @problem != problem { Log.line(system.unquoted_line("{@subject}: {problem}")) }
  @problem = problem
}

pub fn Trouble.clear(edit self) {
  if @problem.take() is not none {
    Log.line(system.unquoted_line("{@subject}: up to date again"))
  }
}
