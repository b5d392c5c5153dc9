// Carries out a plan. To resume after a power cut, it just plans again from what's on the drives.
import io
import ./card { Card }
import ./desk { Desk, Selection }
import ./drive { Drive }
import ./plan { Job, Step }
import ./preview { no_room, prepare, say_step, say_waiting }
import ./refusal { Refusal }
import ./report { say, warn }
import ./status { Status }
import ./transfer { Mismatch, discard_partial }
import ./verdict { Subject, give_verdict }

pub fn copy_cards(selection: Selection) -> Status {
  var desk = Desk.open(selection, path => io.Folder.open_to_edit(path))
  _locks = lock_all(desk.drives)
  (jobs, plan) = prepare(edit desk)

  // The cards that haven't had their verdicts, by the positions of their jobs.
  var readers = Map<Size, Card>()
  for job, card in take desk.cards { readers[job] = card }

  var status = Status.done
  for stage in plan.stages {
    status = status.worse(carry_out(stage.steps, jobs, readers, edit desk.drives))

    // The card is closed here, so that it can be ejected while the others are copied.
    subject = match readers.swap_remove(stage.job) {
      some(card) => Subject.of_card(card, desk.catalog)
      none => Subject.of_listing(
        desk.catalog.named(jobs[stage.job].name) else panic("each job is listed")
      )
    }

    verdict = give_verdict(subject, edit desk.drives)
    if verdict is :done { discard_partials(subject, desk.drives) }
    status = status.worse(verdict)
    if not stage.has_room {
      say("  {no_room}")
      status = status.worse(:unfinished)
    }
  }

  if not plan.gathering.is_empty() { say("Putting takes together:") }
  status = status.worse(carry_out(plan.gathering, jobs, readers, edit desk.drives))
  say_waiting(plan)
  status
}

fn lock_all(drives: [Drive]) -> List<io.Lock> {
  var locks = List<io.Lock>()
  for drive in drives {
    lock = drive.folder.lock(wait: 0s) catch io.Error { reason: :busy, .. } {
      fail Refusal("another copy is using volume {drive.volume.name}")
    }

    locks.push(lock)
  }

  locks
}

// A transfer that was interrupted on one volume may since have been made to another.
fn discard_partials(cleared: Subject, drives: [Drive]) {
  for drive in drives {
    {
      for file in cleared.reading.files { discard_partial(drive.folder, file.content) }
    } catch e {
      warn(e.unquoted())
    }
  }
}

// A step that fails is reported, and the rest still go ahead.
fn carry_out(
  steps: [Step],
  jobs: [Job],
  readers: Map<Size, Card>,
  edit drives: List<Drive>,
) -> Status {
  var status = Status.done
  for step in steps {
    say_step(step, drives)
    match step.action {
      :move(from) => drives[step.target].move_home(from, step.item) catch e {
        warn(e.unquoted())
        status = :unfinished
      }
      // Drives are tried first, since they're usually faster than cards.
      :transfer(_) => if not copy_from_drive(step, edit drives)
          and not copy_from_card(step, jobs, readers, edit drives) {
        warn("{step.item.title()} wasn't copied to {drives[step.target].volume.name}")
        status = :unfinished
      }
    }
  }

  status
}

fn copy_from_drive(step: Step, edit drives: List<Drive>) -> Bool {
  for from in 0..drives.size {
    for path in drives[from].paths_of(step.item.content) {
      {
        source = drives[from].folder.open(path)
        drives[step.target].receive(source, step.item)
      } catch e {
        name = drives[from].folder.name_of(path)
        match e {
          Mismatch(_) => warn("a copy of {name} didn't match its listing")
          io.Error(failure) => {
            warn(failure.unquoted())
            if failure.path != name { return false }
          }
        }

        // This copy may have gone bad, so it mustn't count toward clearing a card.
        drives[from].forget(step.item.content, path)
        continue
      }

      return true
    }
  }

  false
}

fn copy_from_card(
  step: Step,
  jobs: [Job],
  readers: Map<Size, Card>,
  edit drives: List<Drive>,
) -> Bool {
  for job, card in readers {
    path = jobs[job].paths.get(step.item.content) else continue
    drives[step.target].receive(card.open_file(path), step.item) catch e {
      warn(match e {
        Mismatch(_) => "a copy of {jobs[job].name}:{path} didn't match its listing. "
          + "The card has changed since it was scanned, or a reader or a drive is faulty"
        io.Error(failure) => failure.unquoted()
      })

      continue
    }

    return true
  }

  false
}
