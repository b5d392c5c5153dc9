// Gives each card its verdict.
import io
import ./card { Card, CardFile, Reading }
import ./catalog { Catalog, Listing }
import ./clearance { DisksHolding, is_on_two_disks, judge }
import ./content { Content }
import ./desk { Desk, Selection }
import ./drive { Drive }
import ./names { is_same_name }
import ./report { amount_text, say, say_obstacles }
import ./status { Status }
import ./reads

// What a verdict is about.
pub type Subject { title: Text, reading: Reading, is_in_reader: Bool }

// The card is read again, since the camera may have had it since it was scanned.
pub fn Subject.of_card(card: Card, catalog: Catalog) -> Subject {
  claim any Card.read(from) returned reading {
    from.location() == card.location() and reading == result.reading
  }

  reading = card.read()
  name = catalog.listing_of(reading.files)?.name else "The unlisted card"
  Subject { title: "{name} in {card.location()}", reading, is_in_reader: true }
}

pub fn Subject.of_listing(listing: Listing) -> Subject {
  claim not result.is_in_reader

  Subject { title: listing.name, reading: Reading { files: listing.files }, is_in_reader: false }
}

pub fn give_verdicts(selection: Selection) -> Status {
  claim if succeeds and result is :done {
    every give_verdict(_, _) returned outcome { outcome is :done }
  }

  claim never uses reads.FromAnywhere.prepare

  // The drives are opened to edit only so that they can be flushed.
  claim never uses files except [files.read, io.Folder.open_to_edit, io.Folder.sync_all]

  var desk = Desk.open(selection, path => io.Folder.open_to_edit(path))
  var subjects = List<Subject>()
  for card in desk.cards { subjects.push(Subject.of_card(card, desk.catalog)) }
  for listing in desk.absent { subjects.push(Subject.of_listing(listing)) }

  desk.survey(subjects.flat_map(subject => subject.reading.files.map(file => file.content)))

  var status = Status.done
  for subject in subjects {
    status = status.worse(give_verdict(subject, edit desk.drives))
  }

  status
}

spec fn is_on_two_drives(content: Content, drives: [Drive]) -> Bool {
  any first in drives {
    any second in drives {
      first.holds(content)
        and second.holds(content)
        and not is_same_name(first.volume.disk, second.volume.disk)
    }
  }
}

// Rule 1, in terms of the drives and the copies that were verified on them.
spec fn may_be_wiped(subject: Subject, drives: [Drive]) -> Bool {
  subject.is_in_reader
    and subject.reading.files.size > 0
    and subject.reading.obstacles.is_empty()
    and every file in subject.reading.files { is_on_two_drives(file.content, drives) }
}

pub fn give_verdict(subject: Subject, edit drives: List<Drive>) -> Status {
  claim (result is :done) == may_be_wiped(subject, drives)

  // If the card is wiped and then any one disk dies, each file has a verified copy on another.
  claim if result is :done {
    every dead: Text {
      every file in subject.reading.files {
        any drive in drives {
          drive.holds(file.content) and not is_same_name(drive.volume.disk, dead)
        }
      }
    }
  }

  contents = Set.of(subject.reading.files.map(file => file.content)).keys()
  for edit drive in drives { drive.confirm(contents) }
  announce(subject, drives)
}

fn announce(subject: Subject, drives: [Drive]) -> Status {
  claim (result is :done) == may_be_wiped(subject, drives)
  claim if result is :done {
    subject.is_in_reader
      and any judge(card, _) returned verdict { card == subject.reading and verdict.is_protected }
  }

  claim if result is :done { say(cleared_line(subject)) called }

  // Each unprotected file gets a line.
  claim every file in subject.reading.files {
    is_on_two_drives(file.content, drives) or say_unprotected(file, _) called
  }

  // Of any other card, all that's printed is one of the other two headings, and indented details.
  claim before say(line) {
    may_be_wiped(subject, drives)
      or line.starts_with("{subject.title}: KEEP, do not reuse.")
      or line.starts_with("{subject.title}: PROTECTED AS LISTED.")
      or line.starts_with("  ")
  }

  holding = disks_holding(subject.reading.files, drives)
  verdict = judge(subject.reading, holding)
  if verdict.is_protected and subject.is_in_reader {
    say(cleared_line(subject))
    return :done
  }

  if verdict.is_protected {
    amount = amount_text(subject.reading.files)
    say("{subject.title}: PROTECTED AS LISTED. {amount}. Only a card in a reader can be cleared.")
    return :unread
  }

  say("{subject.title}: KEEP, do not reuse. Unprotected: {amount_text(verdict.unprotected)}.")
  for at, file in verdict.unprotected {
    invariant every named in verdict.unprotected[..at] { say_unprotected(named, _) called }

    say_unprotected(file, holding)
  }

  say_obstacles(subject.reading.obstacles)
  if subject.reading.files.is_empty() { say("  No files were read. Is the card in its reader?") }
  :unfinished
}

fn say_unprotected(file: CardFile, holding: DisksHolding) {
  claim any say(line) returned _ { line.starts_with("  {file.path}: ") }

  match holding.get(file.content)?.first() {
    some(disk) => say("  {file.path}: only on disk {disk}")
    none => say("  {file.path}: no verified copy")
  }
}

fn cleared_line(subject: Subject) -> Text {
  amount = amount_text(subject.reading.files)
  "{subject.title}: CLEARED, safe to reuse. {amount}, verified on two disks."
}

fn disks_holding(files: [CardFile], drives: [Drive]) -> DisksHolding {
  claim every file in files {
    is_on_two_disks(file.content, result) == is_on_two_drives(file.content, drives)
  }

  var holding: DisksHolding = Map()
  for at, file in files {
    invariant every done in files[..at] {
      holding.get(done.content) == disks_of(done.content, drives)
    }

    holding[file.content] = disks_of(file.content, drives)
  }

  holding
}

fn disks_of(content: Content, drives: [Drive]) -> List<Text> {
  claim every disk in result {
    any drive in drives { drive.holds(content) and drive.volume.disk == disk }
  }

  claim every drive in drives {
    if drive.holds(content) { result.has(drive.volume.disk) }
  }

  drives.filter_map(drive => if drive.holds(content) { copy drive.volume.disk } else { none })
}
