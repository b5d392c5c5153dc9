// cardclear's command line.
import cli
import io
import settings
import system { Disk }
import ./card { Card }
import ./copying
import ./desk { Selection }
import ./names { Name }
import ./page_cache { PageCache }
import ./preview
import ./project
import ./reads { FromAnywhere, FromDrives, Reads }
import ./recording
import ./refusal { Refusal }
import ./report { warn }
import ./status { Status }
import ./surroundings
import ./takes
import ./transfer
import ./verdict

// No command can open a card without asking whether it has been given all of it.
claim before Card.open(path) { surroundings.refuse_part_of_card(folder: path) returned _ }

// There's one way to word a clearance, and it comes after the copies have been looked at again.
claim never uses verdict.cleared_line except [verdict.announce]
claim never uses verdict.announce except [verdict.give_verdict]

// These are all the ways in which the program reaches a file or a folder.
claim never uses files except [
  // These look at names and sizes, and open no file.
  io.exists,
  io.stat,
  io.list_names,
  io.real_path,
  io.is_within,
  io.is_same_file,

  // These open a path. The claims below say which.
  io.read,
  io.Folder.open_to_read,
  io.Folder.open_to_edit,

  // These read inside a folder that's open, and can't lead out of it.
  io.Folder.exists,
  io.Folder.stat,
  io.Folder.list_names,
  io.Folder.walk,
  io.Folder.read,
  io.Folder.read_text,
  io.Folder.open,
  io.File.size,
  io.File.stat,
  io.File.read_exact,
  io.File.read_with,
  io.File.fail_if_changed,
  Disk.free_space,
  PageCache,

  // These changes can't lose a file.
  io.Folder.lock,
  io.Folder.sync,
  io.Folder.sync_all,
  io.File.sync,
  io.Folder.make_folders,
  io.Folder.remove_folder_if_empty,
  io.Folder.save_new,
  io.Folder.rename_new,

  // These can, so the claims below limit them.
  io.Folder.remove,
  io.Folder.save,
  io.Folder.open_to_write,
  io.File.resize,
  io.File.write_at,
  io.make_folders,
  io.lock,
  io.save,
]

// These are only for the program's records.
claim never uses io.read except [project.load]
claim never uses io.make_folders except [project.update]
claim never uses io.lock except [project.update]
claim never uses io.save except [project.update]

// No file is opened unless it's in a folder on the command line, or is one of the project's
// records.
claim before io.Folder.open_to_read(path) { is_given(path) }
claim before io.Folder.open_to_edit(path) { is_given(path) }
claim before io.read(file, _) { is_record(file) }

spec fn is_given(path: Path) -> Bool {
  any cli.File.path(_) returned given { identical(given, path) }
}

spec fn is_record(file: Path) -> Bool {
  any project_folder() returned folder { project.is_record_of(folder, file) }
}

// Only the program's own partial files are ever removed, replaced or written to.
claim before io.Folder.remove(_, path, _) { is_partial(path) }
claim before io.Folder.save(_, path, _, _, _) { is_partial(path) }
claim before io.Folder.open_to_write(_, path, _, _, _) { is_partial(path) }
claim before io.File.resize(file, _) inside transfer.write_partial { is_opened_partial(file) }
claim before io.File.write_at(file, _, _) inside transfer.write_partial { is_opened_partial(file) }

// A file that's moved was in the program's folder, and doesn't go where it could be removed.
claim before io.Folder.rename_new(_, from, to, _, _) {
  from.starts_with("cardclear/") and not is_partial(to)
}

spec fn is_partial(path: Str) -> Bool { path.starts_with("cardclear/partial/") }

spec fn is_opened_partial(file: io.File) -> Bool {
  any io.Folder.open_to_write(_, _, _, _, _) returned partial { partial.name == file.name }
}

// Copies camera cards onto two physical disks, and says which cards are safe to reuse.
// Its records are kept in the folder that CARDCLEAR_PROJECT names, or else in ~/.cardclear.
type Command =
  | register(volume: Name, Registration)  // say which physical disk a volume is on
  | scan(name: Name, card: cli.File, Scan)  // read a card, and list it under a new name
  | takes  // show each take and its pieces
  | join(clips: Clips)  // make one take of these clips, each written as CARD:FILE
  | split(clip: Text)  // undo a join, so that this clip starts a take
  | plan(Work)  // show what copy would do, and change nothing
  | offload(Work)  // copy, verify and give verdicts. Run it again to resume
  | verdict(Work)  // check the copies, and say which cards are safe to reuse

data Registration {
  disk: Name,        // the physical disk. Give all of its partitions the same name
  drive: cli.File,   // where the volume is mounted
  not_a_card: Bool,  // go ahead, though it isn't empty, or looks like a card
}

data Scan {
  salvage: Bool,     // list what can be read of a damaged card
  whole_card: Bool,  // go ahead, though the folder looks like part of a card
}

type Clips = List<Text> where it.size >= 2
type Drives = List<cli.File> where it.size > 0

data Work {
  cards: List<cli.File>,  // where a card is mounted. With no card, every listing is used
  listed: List<Name>,     // a card that isn't in a reader
  drives: Drives,         // where a registered volume is mounted
  trust_register: Bool,   // believe the register even of folders on one file system
  whole_card: Bool,       // go ahead, though a folder looks like part of a card
}

Command is cli.Cli { offload as "copy" }

Work is cli.Cli {
  cards as "CARD", listed as "--listed NAME", drives as "-d --drive FOLDER"
}

Registration is cli.Cli { disk as "--disk NAME", drive as "-d --drive FOLDER" }

fn project_folder() -> Path {
  settings.path("CARDCLEAR_PROJECT")
    else settings.path("HOME/.cardclear")
    else fail settings.invalid("CARDCLEAR_PROJECT", "it isn't set, and nor is HOME")
}

fn Work.selection(self, project: Path) -> Selection {
  claim every path in result.cards + result.drives { is_given(path) }

  Selection {
    project,
    cards: @cards.map(card => card.path()),
    listed: @listed,
    drives: @drives.map(drive => drive.path()),
    trusts_register: @trust_register,
    are_cards_whole: @whole_card,
  }
}

fn run(command: Command) -> Status {
  project = project_folder()
  match command {
    :register(volume, options) => recording.register_volume(
      project,
      volume,
      options.disk,
      options.drive.path(),
      options.not_a_card,
    )
    :scan(name, card, options) => with Reads = FromAnywhere {} {
      recording.scan(project, name, card.path(), options.salvage, options.whole_card)
    }
    :takes => takes.show(project)
    :join(clips) => takes.join(project, clips)
    :split(clip) => takes.split(project, clip)
    :plan(work) => with Reads = FromAnywhere {} { preview.show_plan(work.selection(project)) }
    :offload(work) => with Reads = FromDrives(work.cards + work.drives) {
      copying.copy_cards(work.selection(project))
    }
    :verdict(work) => with Reads = FromDrives(work.cards + work.drives) {
      verdict.give_verdicts(work.selection(project))
    }
  }
}

fn main() -> u8 {
  command = cli.read<Command>("cardclear") catch e { return cli.report(e) }
  status = run(command) catch e {
    warn(match e {
      Refusal(refusal) => refusal.message
      io.Error(failure) => failure.unquoted()
      settings.Invalid(invalid) => "{invalid}"
    })

    Status.refused
  }

  status.exit_code
}
