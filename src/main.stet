// cardclear's command line.
import cli
import io
import settings
import system
import ./names { Name }
import ./recording
import ./refusal { Refusal }
import ./status { Status }

// Copies camera cards onto two physical disks, and says which cards are safe to reuse.
// Its records are kept in the folder that CARDCLEAR_PROJECT names, or else in ~/.cardclear.
type Command =
  | register(volume: Name, Registration)    // say which physical disk a volume is on
  | scan(name: Name, card: cli.File, Scan)  // read a card, and list it under a new name

data Registration {
  disk: Name,       // the physical disk. Give all of its partitions the same name
  drive: cli.File,  // where the volume is mounted
}

data Scan {
  salvage: Bool,  // list what can be read of a damaged card
}

Command is cli.Cli
Registration is cli.Cli { disk as "--disk NAME", drive as "-d --drive FOLDER" }

fn project_folder() -> Path {
  settings.path("CARDCLEAR_PROJECT")
    else settings.path("HOME/.cardclear")
    else fail settings.invalid("CARDCLEAR_PROJECT", "it isn't set, and nor is HOME")
}

fn run(command: Command) -> Status {
  project = project_folder()
  match command {
    :register(volume, options) =>
      recording.register_volume(project, volume, options.disk, options.drive.path())
    :scan(name, card, options) => recording.scan(project, name, card.path(), options.salvage)
  }
}

fn main() -> u8 {
  command = cli.read<Command>("cardclear") catch e { return cli.report(e) }
  status = run(command) catch e {
    message = match e {
      Refusal(refusal) => refusal.message
      io.Error(failure) => failure.unquoted()
      settings.Invalid(invalid) => "{invalid}"
    }

    return io.report(Status.refused.exit_code, "cardclear: {system.unquoted_line(message)}")
  }

  status.exit_code
}
