// How a command ends.
pub table Status | exit_code: u8 {
  done           | 0
  unfinished     | 1
  refused        | 2
}
