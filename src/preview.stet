// Works out what a copy would do, and shows it.
import io
import ./card { Card }
import ./catalog { Catalog, Listing }
import ./desk { Desk, Selection }
import ./drive { Drive }
import ./layout { Item }
import ./names { is_same_name }
import ./placement { Target }
import ./plan { Job, Plan, Step, items_involved, jobs_for, make_plan }
import ./refusal { Refusal }
import ./report { say, size_text }
import ./status { Status }
import ./transfer { progress_of }

// The jobs are the desk's cards, and then its absent ones, in the same order.
pub fn prepare(edit desk: Desk) -> (List<Job>, Plan) {
  var listings = List<Listing>()
  for card in desk.cards { listings.push(recognize(card, desk.catalog)) }
  jobs = jobs_for(listings + desk.absent, desk.cards.size, desk.bundles)

  wanted = items_involved(jobs, desk.bundles)
  desk.survey(wanted.map(item => item.content))

  var targets = List<Target>()
  for drive in desk.drives { targets.push(target_of(drive, wanted)) }
  plan = make_plan(jobs, desk.bundles, targets)
  (jobs, plan)
}

// Names, sizes, times and first bytes only suggest which listing to work from, which saves reading
// all of the card. If they mislead, its copies fail their check, and its verdict goes by what it
// really holds.
fn recognize(card: Card, catalog: Catalog) -> Listing {
  outline = card.outline()
  alike = catalog.listings.filter(listing => listing.looks_like(outline))
  if alike is [only] and not only.files.any(file => card.starts_otherwise(file)) { return only }
  catalog.listing_of(card.read().files)
    else fail Refusal("the card in {card.location()} matches no listing, so scan it first")
}

fn target_of(drive: Drive, wanted: [Item]) -> Target {
  var target = Target { disk: drive.volume.disk, free: drive.free_bytes() }
  for item in wanted {
    content = item.content
    paths = drive.paths_of(content)

    // If the home can't even be looked at, the transfer to it will say why.
    if paths.has(item.home) or (drive.folder.exists(item.home) catch _ { true }) {
      target.filled.add(item.home)
    }

    if not paths.is_empty() { target.copies[content] = paths }
    if progress_of(drive.folder, content) is some(progress) { target.started[content] = progress }
  }

  target
}

pub fn show_plan(selection: Selection) -> Status {
  claim never uses files except [files.read]
  claim before io.Folder.open_to_read(path) {
    selection.cards.has(path) or selection.drives.has(path)
  }

  var desk = Desk.open(selection, path => io.Folder.open_to_read(path))
  (jobs, plan) = prepare(edit desk)
  for at, stage in plan.stages {
    job = jobs[stage.job]
    remark = if job.is_in_reader { "" } else { " (not in a reader)" }
    say("{at + 1}. {job.name}{remark}: {work_text(stage.steps)}")
    for step in stage.steps { say_step(step, desk.drives) }
    if not stage.has_room { say_shortage(desk.drives) }
  }

  if not plan.gathering.is_empty() {
    say("Then, to put takes together: {work_text(plan.gathering)}")
  }

  for step in plan.gathering { say_step(step, desk.drives) }
  say_waiting(plan)
  has_room = plan.stages.all(stage => stage.has_room)
  if has_room and plan.waiting.is_empty() { :done } else { :unfinished }
}

// Says why a card can't be put on two disks.
pub fn say_shortage(drives: [Drive]) {
  disk = drives[0].volume.disk
  if drives.all(drive => is_same_name(drive.volume.disk, disk)) {
    say("  These drives are all on disk {disk}. Connect a drive on another disk.")
  } else {
    say("  There's no room for all of its takes on two disks. Connect another drive.")
  }
}

fn work_text(steps: [Step]) -> Text {
  if steps.is_empty() { return "no transfers" }
  bytes = steps.sum(step => if step.action is :transfer(left) { left } else { 0 })
  "{size_text(bytes)} to copy"
}

pub fn say_step(step: Step, drives: [Drive]) {
  item = step.item
  place = "{drives[step.target].volume.name}:{item.home}"
  match step.action {
    :move(_) => say("  move {item.title()} to {place}")
    :transfer(bytes) if bytes < item.content.size =>
      say("  resume {item.title()} ({size_text(bytes)} left) to {place}")
    :transfer(bytes) => say("  copy {item.title()} ({size_text(bytes)}) to {place}")
  }
}

pub fn say_waiting(plan: Plan) {
  var counts = Map<Text, Int>()
  for item in plan.waiting { counts.increment(item.card) }
  for card, count in counts {
    say("Card {card} is needed in a reader, for {count.with_noun("file")} that these drives lack.")
  }
}
