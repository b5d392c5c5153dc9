// The commands that keep the project's records.
import io
import ./card { Card }
import ./catalog { Listing }
import ./label { give_label }
import ./names { Name }
import ./project { change_catalog, change_register, load_catalog, load_register }
import ./refusal { Refusal }
import ./register { Volume }
import ./report { amount_text, say, say_obstacles }
import ./seams { Finding, join_newest_card }
import ./status { Status }
import ./surroundings { refuse_part_of_card }

pub fn scan(project: Path, name: Name, folder: Path, salvage: Bool, is_whole: Bool) -> Status {
  if io.is_within(project, folder) {
    fail Refusal("the project's folder, {project}, is on the card, which must never be changed")
  }

  refuse_part_of_card(folder, load_catalog(project).listings, [project], is_whole)
  reading = Card.open(folder).read()
  if reading.files.is_empty() {
    say_obstacles(reading.obstacles)
    fail Refusal("no files could be read in {folder}. Is the card in its reader?")
  }

  // A loose reader is likelier than a damaged card, so a part isn't listed unless that's asked for.
  if not reading.obstacles.is_empty() and not salvage {
    say_obstacles(reading.obstacles)
    fail Refusal("the card wasn't listed. Try again, or add --salvage to list what can be read")
  }

  var known_as: Name? = none, findings = List<Finding>()
  change_catalog(project, catalog => {
    known_as = catalog.listing_of(reading.files)?.name
    if known_as is none {
      catalog.add(Listing { name, files: reading.files })
      findings = join_newest_card(edit catalog)
    }
  })

  if known_as is some(known) {
    say("This card is already listed as {known}.")
  } else {
    say("Listed {name}: {amount_text(reading.files)}.")
  }

  say_obstacles(reading.obstacles)
  for finding in findings { say_finding(finding) }
  if reading.obstacles.is_empty() { :done } else { :unfinished }
}

fn say_finding(finding: Finding) {
  if finding.is_joined {
    say("  {finding.before} continues in {finding.after}.")
  } else {
    say(
      "  {finding.before} may continue in {finding.after}, but another clip fits too. Watch them, and use join or split."
    )
  }
}

pub fn register_volume(
  project: Path,
  name: Name,
  disk: Name,
  folder: Path,
  is_not_a_card: Bool,
) -> Status {
  id = give_label(folder, load_catalog(project).listings, is_not_a_card)
  change_register(project, volumes => volumes.enter(Volume { id, name, disk }))
  for volume in load_register(project).volumes {
    say("Volume {volume.name} is on disk {volume.disk}.")
  }

  :done
}
