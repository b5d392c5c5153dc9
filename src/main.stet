// cardclear's command line.
import cli
import io
import settings
import system
import ./names { Name }
import ./recording
import ./refusal { Refusal }
import ./status { Status }

// Copies camera cards onto two physical disks, and says which cards are safe to reuse.
// Its records are kept in the folder that CARDCLEAR_PROJECT names, or else in ~/.cardclear.
type Command =
  | scan(name: Name, card: cli.File, Scan)  // read a card, and list it under a new name

data Scan {
  salvage: Bool,  // list what can be read of a damaged card
}

Command is cli.Cli

fn project_folder() -> Path {
  settings.path("CARDCLEAR_PROJECT")
    else settings.path("HOME/.cardclear")
    else fail settings.invalid("CARDCLEAR_PROJECT", "it isn't set, and nor is HOME")
}

fn run(command: Command) -> Status {
  project = project_folder()
  match command {
    :scan(name, card, options) => recording.scan(project, name, card.path(), options.salvage)
  }
}

fn main() -> u8 {
  command = cli.read<Command>("cardclear") catch e { return cli.report(e) }
  status = run(command) catch e {
    message = match e {
      Refusal(refusal) => refusal.message
      io.Error(failure) => failure.unquoted()
      settings.Invalid(invalid) => "{invalid}"
    }

    return io.report(Status.refused.exit_code, "cardclear: {system.unquoted_line(message)}")
  }

  status.exit_code
}
