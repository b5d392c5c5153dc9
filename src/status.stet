// How a command ends, from best to worst. `unread` means that every listed file is protected, but
// a card wasn't there to be read.
pub table Status | exit_code: u8 {
  done           | 0
  unread         | 3
  unfinished     | 1
  refused        | 2
}

pub fn Status.worse(self, other: Status) -> Status {
  if Int(other) > Int(self) { other } else { self }
}
