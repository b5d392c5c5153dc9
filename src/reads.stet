// Says whether a file's bytes have to come from its drive, or may come from the computer's memory.
import cli
import grants
import io
import system
import ./page_cache { PageCache }
import ./report { warn }

pub port Reads {
  // This is called before a whole file is read.
  prepare(file: io.File) fails io.Error
}

// For the commands that clear no card.
pub data FromAnywhere {}

pub FromAnywhere is Reads {
  fn prepare(self, _file: io.File) {}
}

pub type FromDrives { has_warned: Bool }

// The C code's sandbox is set up from the command line, so these can't be plain Paths.
pub fn FromDrives.new(folders: [cli.File]) -> FromDrives {
  claim warn.calls.size == if result.has_warned { 1 } else { 0 }

  can_evict = folders.all(folder => PageCache.can_evict(grants.readable(folder.path())))
  if not can_evict {
    warn(
      "this system may answer reads from its memory, so a faulty drive can pass. "
        + "Before you reuse a card, eject the drives, plug them in again and run verdict"
    )
  }

  FromDrives { has_warned: not can_evict }
}

pub FromDrives is Reads {
  fn prepare(self, file: io.File) {
    claim if succeeds and not @has_warned {
      PageCache.evict(system.raw_name_bytes(file.name), _) returned :evicted
    }

    match PageCache.evict(system.raw_name_bytes(file.name), file.stat().inode) {
      :evicted => {}
      :unsupported => if not @has_warned { fail file.error(:unsupported) }
      :failed => fail file.error(:other)
    }
  }
}
