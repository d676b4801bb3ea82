import io

// Prints a line on standard error, with any control characters escaped.
pub fn warn(message: Str) { io.print_error("trialcut: {message}") }
