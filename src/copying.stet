// Carries out a plan. To resume after a power cut, it just plans again from what's on the drives.
import io
import ./card { Card }
import ./desk { Desk, Selection }
import ./drive { Drive }
import ./gathering { check_takes }
import ./layout { Item }
import ./plan { Job, Step, items_involved, takes_involved }
import ./preview { prepare, say_shortage, say_step, say_waiting }
import ./refusal { Refusal }
import ./report { say, warn }
import ./status { Status }
import ./transfer { Mismatch, discard_partials }
import ./verdict { Subject, give_verdict }
import ./reads

pub fn copy_cards(selection: Selection) -> Status {
  claim if succeeds and result is :done | :unread { check_takes returned :done }
  claim if succeeds and result is :done {
    every give_verdict(_, _) returned outcome { outcome is :done }
  }

  claim never uses reads.FromAnywhere.prepare

  // Only the drives are opened to be changed, and only once they're known to be apart from the
  // cards.
  claim before io.Folder.open_to_edit(path) {
    selection.drives.has(path) and desk.refuse_overlaps returned _
  }

  var desk = Desk.open(selection, path => io.Folder.open_to_edit(path))
  _locks = lock_all(desk.drives)
  (jobs, plan) = prepare(edit desk)

  // The cards that haven't had their verdicts, by the positions of their jobs.
  var readers = Map<Size, Card>()
  for job, card in take desk.cards { readers[job] = card }

  var status = Status.done
  for stage in plan.stages {
    invariant if status is :done {
      every give_verdict(_, _) returned outcome { outcome is :done }
    }

    status = status.worse(carry_out(stage.steps, jobs, readers, edit desk.drives))

    // The card is closed here, so that it can be ejected while the others are copied.
    subject = match readers.swap_remove(stage.job) {
      some(card) => Subject.of_card(card, desk.catalog)
      none => Subject.of_listing(
        desk.catalog.named(jobs[stage.job].name) else panic("each job is listed")
      )
    }

    status = status.worse(give_verdict(subject, edit desk.drives))
    if not stage.has_room {
      say_shortage(desk.drives)
      status = status.worse(:unfinished)
    }
  }

  if not plan.gathering.is_empty() { say("Putting takes together:") }
  status = status.worse(carry_out(plan.gathering, jobs, readers, edit desk.drives))
  say_waiting(plan)
  if status is not :unfinished { tidy(items_involved(jobs, desk.bundles), desk.drives) }

  takes = takes_involved(jobs, desk.bundles)
  for edit drive in desk.drives { drive.confirm(takes.flat_map(bundle => bundle.contents())) }
  status.worse(check_takes(takes, desk.drives))
}

fn lock_all(drives: [Drive]) -> List<io.Lock> {
  var locks = List<io.Lock>()
  for drive in drives {
    lock = drive.folder.lock(wait: 0s) catch io.Error { reason: :busy, .. } {
      fail Refusal("another copy is using volume {drive.volume.name}")
    }

    locks.push(lock)
  }

  locks
}

// A transfer that was interrupted on one volume may since have been made to another. One whose
// card wasn't in a reader is kept, to be resumed.
fn tidy(involved: [Item], drives: [Drive]) {
  finished =
    involved.map(item => item.content).filter(content => drives.any(drive => drive.holds(content)))
  for drive in drives {
    discard_partials(drive.folder, finished) catch e { warn(e.unquoted()) }
  }
}

// A step that fails is reported, and the rest still go ahead.
fn carry_out(
  steps: [Step],
  jobs: [Job],
  readers: Map<Size, Card>,
  edit drives: List<Drive>,
) -> Status {
  var status = Status.done
  for step in steps {
    say_step(step, drives)
    take_step(step, jobs, readers, edit drives) catch e {
      reason = match e {
        io.Error(failure) => failure.unquoted()
        NoGoodSource(_) => "no good copy could be made"
      }

      warn("{step.item.title()} isn't in place on {drives[step.target].volume.name}: {reason}")
      status = :unfinished
    }
  }

  status
}

data NoGoodSource {}

fn take_step(step: Step, jobs: [Job], readers: Map<Size, Card>, edit drives: List<Drive>) {
  item = step.item
  if step.action is :move(from) and drives[step.target].move_home(from, item) { return }

  // Drives are tried first, since they're usually faster than cards.
  for from in 0..drives.size {
    for path in drives[from].paths_of(item.content) {
      is_copied = try_source(drives[from].folder.name_of(path), () => {
        source = drives[from].folder.open(path)
        drives[step.target].receive(source, item)
      })

      if is_copied { return }

      // This copy may have gone bad, so it mustn't count toward clearing a card.
      drives[from].forget(item.content, path)
    }
  }

  for job, card in readers {
    path = jobs[job].paths.get(item.content) else continue
    is_copied = try_source(card.name_of(path), () => {
      drives[step.target].receive(card.open_file(path), item)
    })

    if is_copied { return }
  }

  fail NoGoodSource {}
}

// Returns false if another source may do better, and fails if the fault is the destination's.
fn try_source(source: Str, work: fn() fails io.Error | Mismatch) -> Bool {
  work() catch e {
    warn(match e {
      Mismatch(_) =>
        "{source} didn't copy as listed. It has changed, or a reader or drive is faulty"
      io.Error(failure) => if failure.path == source { failure.unquoted() } else { fail failure }
    })

    return false
  }

  true
}
