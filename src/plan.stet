// Puts the transfers in the order that frees cards soonest.
import ./catalog { Listing }
import ./content { Content }
import ./layout { Bundle, Item }
import ./names { is_same_name }
import ./placement { Action, Placement, Target }

// A card to be protected. `paths` says where each content is on it, and `bundles` has the positions
// of those that its files are in.
pub data Job { name: Text, is_in_reader: Bool, paths: Map<Content, Text>, bundles: List<Size> }

pub data Step { action: Action, item: Item, target: Size }

// The steps that come before one card's verdict.
pub data Stage { job: Size, has_room: Bool, steps: List<Step> = [] }

// `gathering` brings in the pieces of these cards' takes that came from other cards. It holds up no
// card, so it's done last. `waiting` has what's neither on a card in a reader nor on a drive.
pub data Plan { stages: List<Stage>, gathering: List<Step>, waiting: List<Item> }

// The first `in_readers` of the listings are those of cards in readers.
pub fn jobs_for(listings: [Listing], in_readers: Size, bundles: [Bundle]) -> List<Job> {
  var footage = Map<Content, Size>(), sidecars = Map<Text, List<Size>>()
  for at, bundle in bundles {
    for item in bundle.items {
      match bundle.kind {
        :sidecar => sidecars.get_or_insert(item.card, []).push(at)
        :clip | :spanned_take => footage[item.content] = at
      }
    }
  }

  List.filled_by(listings.size, at => {
    listing = listings[at]
    paths = Map.of(listing.files, file => (file.content, file.path))
    var own = Set.of(paths.keys().filter_map(content => footage.get(content)))
    if sidecars.get(listing.name) is some(more) { own.extend(more) }
    Job { name: listing.name, is_in_reader: at < in_readers, paths, bundles: own.keys() }
  })
}

// What's on these cards, and the other pieces of their takes.
pub fn items_involved(jobs: [Job], bundles: [Bundle]) -> List<Item> {
  positions_involved(jobs).flat_map(at => bundles[at].items)
}

// The takes of several pieces that have a piece on one of these cards.
pub fn takes_involved(jobs: [Job], bundles: [Bundle]) -> List<Bundle> {
  positions_involved(jobs).filter(at => bundles[at].kind is :spanned_take).map(at => bundles[at])
}

fn positions_involved(jobs: [Job]) -> List<Size> {
  Set.of(jobs.flat_map(job => job.bundles)).keys()
}

pub fn make_plan(jobs: [Job], bundles: [Bundle], targets: [Target]) -> Plan {
  var placement = Placement(targets)
  var stages = place_in_order(edit placement, jobs, bundles, targets)

  // The steps of each bundle that no stage has taken yet.
  var pending = Map<Size, List<Step>>(), waiting = List<Item>()
  for at, chosen in placement.chosen {
    for item in bundles[at].items {
      if not is_at_hand(item.content, jobs, targets) {
        waiting.push(item)
        continue
      }

      for target in chosen.sorted() {
        action = targets[target].action_for(item, bundles[at].kind) else continue
        pending.get_or_insert(at, []).push(Step { action, item: copy item, target })
      }
    }
  }

  for edit stage in stages {
    job = jobs[stage.job]
    for at in job.bundles.sorted() {
      edit steps = pending.get(at) else continue
      stage.steps += steps.filter(step => job.paths.has(step.item.content))
      steps.retain(step => not job.paths.has(step.item.content))
    }
  }

  Plan { stages, gathering: pending.values().flat_map(steps => steps), waiting }
}

fn is_at_hand(content: Content, jobs: [Job], targets: [Target]) -> Bool {
  targets.any(target => target.copies.has(content))
    or jobs.any(job => job.is_in_reader and job.paths.has(content))
}

// The card with the least left to copy goes first. One that won't fit goes after those that will,
// so that it can't use up their room, and one that's not in a reader goes last.
fn place_in_order(
  edit placement: Placement,
  jobs: [Job],
  bundles: [Bundle],
  targets: [Target],
) -> List<Stage> {
  ranks = jobs.map(job => (not job.is_in_reader, bytes_left(job, bundles, targets)))
  var stages = List<Stage>(), put_off = List<Size>()
  for job in List.filled_by(jobs.size, at => Size(at)).sorted_by(at => ranks[at]) {
    var trial = placement
    if jobs[job].is_in_reader and trial.place(jobs[job].bundles, bundles, targets) {
      placement = trial
      stages.push(Stage { job, has_room: true })
    } else {
      put_off.push(job)
    }
  }

  for job in put_off {
    stages.push(Stage { job, has_room: placement.place(jobs[job].bundles, bundles, targets) })
  }

  stages
}

// The fewest bytes that would put each of this card's files on two disks.
fn bytes_left(job: Job, bundles: [Bundle], targets: [Target]) -> Int {
  job.bundles.sum(at => bundles[at].items.sum(item => {
    if not job.paths.has(item.content) { return 0 }
    costs =
      targets.map(target => (target.bytes_for(item, bundles[at].kind), target.disk[..])).sorted()
    (least, disk) = costs.first() else return 0
    least + (costs.first_where(cost => not is_same_name(cost.1, disk))?.0 else 0)
  }))
}
