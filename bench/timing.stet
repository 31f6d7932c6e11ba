// Every bench goes by processor time. They run side by side, with each other and with the tests, so
// a limit on the clock could be broken with nothing wrong.

import unix

// The processor time that has been used so far.
pub fn cpu_time() -> Duration {
  Duration.from_ms(unix.Process.read_clock(:thread) / 1_000_000)
}
