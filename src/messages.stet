// What a run says on standard error, and how it exits if it fails.
import cli
import system

// The ways that a run can fail. Each one holds the message for the user.
pub type Failure = refused(Text) | unusable_path(Text) | write_failed(Text)

// A message about a file, which begins with its name and the line at fault, if there is one.
pub fn about(file: cli.File, line: Int?, message: Str) -> Text {
  if line is some(number) { "{file}:{number}: {message}" } else { "{file}: {message}" }
}

// Prints one line on standard error, with any control characters escaped.
pub fn print(message: Str) { Log.line("hall-echo: {system.unquoted_line(message)}") }

// Prints the failure's message, and returns its exit code.
pub fn report(failure: Failure) -> u8 {
  (exit_code, message): (u8, Str) = match failure {
    :refused(text) => (1, text)
    :unusable_path(text) => (2, text)
    :write_failed(text) => (3, text)
  }

  print(message)
  exit_code
}
