// Gives each card its verdict.
import io
import ./card { Card, Reading }
import ./catalog { Catalog, Listing }
import ./clearance { DisksHolding, judge }
import ./desk { Desk, Selection }
import ./drive { Drive }
import ./report { amount_text, say, say_obstacles }
import ./status { Status }

// What a verdict is about.
pub data Subject { title: Text, reading: Reading, is_in_reader: Bool }

// The card is read again, since the camera may have had it since it was scanned.
pub fn Subject.of_card(card: Card, catalog: Catalog) -> Subject {
  reading = card.read()
  name = catalog.listing_of(reading.files)?.name else "The unlisted card"
  Subject { title: "{name} in {card.location()}", reading, is_in_reader: true }
}

pub fn Subject.of_listing(listing: Listing) -> Subject {
  Subject { title: listing.name, reading: Reading { files: listing.files }, is_in_reader: false }
}

pub fn give_verdicts(selection: Selection) -> Status {
  var desk = Desk.open(selection, path => io.Folder.open_to_edit(path))
  var subjects = List<Subject>()
  for card in desk.cards { subjects.push(Subject.of_card(card, desk.catalog)) }
  for listing in desk.absent { subjects.push(Subject.of_listing(listing)) }

  desk.survey(subjects.flat_map(subject => subject.reading.files.map(file => file.content)))

  var status = Status.done
  for subject in subjects {
    status = status.worse(give_verdict(subject, edit desk.drives))
  }

  status
}

pub fn give_verdict(subject: Subject, edit drives: List<Drive>) -> Status {
  claim if result is :done {
    subject.is_in_reader
      and any judge(card, _) returned verdict { card == subject.reading and verdict.is_protected }
  }

  holding = confirm_copies(subject.reading, edit drives)
  verdict = judge(subject.reading, holding)
  amount = amount_text(subject.reading.files)
  if verdict.is_protected and subject.is_in_reader {
    say("{subject.title}: CLEARED, safe to reuse. {amount}, verified on two disks.")
    return :done
  }

  if verdict.is_protected {
    say("{subject.title}: PROTECTED AS LISTED. {amount}. Only a card in a reader can be cleared.")
    return :unread
  }

  say("{subject.title}: KEEP, do not reuse. Unprotected: {amount_text(verdict.unprotected)}.")
  for file in verdict.unprotected {
    match holding.get(file.content)?.first() {
      some(disk) => say("  {file.path}: only on disk {disk}")
      none => say("  {file.path}: no verified copy")
    }
  }

  say_obstacles(subject.reading.obstacles)
  if subject.reading.files.is_empty() { say("  No files were read. Is the card in its reader?") }
  :unfinished
}

fn confirm_copies(card: Reading, edit drives: List<Drive>) -> DisksHolding {
  contents = Set.of(card.files.map(file => file.content)).keys()
  var holding: DisksHolding = Map()
  for edit drive in drives {
    drive.confirm(contents)
    for content in contents {
      if not drive.paths_of(content).is_empty() {
        holding.get_or_insert(content, []).push(drive.volume.disk)
      }
    }
  }

  holding
}
