import unix

// The processor time that has been used so far. A limit on it holds on a busy machine too.
pub fn cpu_time() -> Duration {
  Duration.from_ms(unix.Process.read_clock(:thread) / 1_000_000)
}
