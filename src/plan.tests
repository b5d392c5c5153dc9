import ./catalog { Catalog }
import ./layout { lay_out }
import ./samples { sample_content, sample_file }

// Each card is a list of clips, and each clip is its own size. Clips 4 and 5 are one take.
fn bundles_and_jobs(cards: [List<Int>], in_readers: Size) -> (List<Bundle>, List<Job>) {
  var catalog = Catalog.new()
  for at, clips in cards {
    files = List.filled_by(clips.size, n => sample_file("C{n}.MP4", "x".repeat(clips[n])))
    catalog.add(Listing { name: "A{at}", files })
  }

  if [4, 5].all(size => cards.any(clips => clips.has(size))) {
    catalog.spans.join(clip(4), clip(5))
  }

  bundles = lay_out(catalog)
  (bundles, jobs_for(catalog.listings, in_readers, bundles))
}

fn clip(size: Int) -> Content { sample_content("x".repeat(size)) }

fn plan_for(cards: [List<Int>], in_readers: Size, free: Int) -> Plan {
  (bundles, jobs) = bundles_and_jobs(cards, in_readers)
  make_plan(jobs, bundles, [Target { disk: "a", free }, Target { disk: "b", free }])
}

test "the smallest card goes first, and doesn't wait for the rest of its take" {
  plan = plan_for([[4, 30], [20], [5]], 3, 100)
  expect plan.stages.map(stage => stage.job) == [2, 1, 0]
  expect plan.stages[0].steps.map(step => step.action) == [:transfer(5), :transfer(5)]
}

test "a card that won't fit leaves the room to one that will" {
  plan = plan_for([[2, 4], [7], [5]], 2, 8)
  expect plan.stages.map(stage => (stage.job, stage.has_room))[..2] == [(1, true), (0, false)]
}

type ClipSize = Int where 1 <= it <= 6
type Few<T> = List<T> where it.size <= 4
type Disk = lacie | seagate | toshiba
data SampleVolume { disk: Disk, free: Room, ours: Few<ClipSize>, editors: Few<ClipSize> }
type Room = Int where 0 <= it <= 25

fn SampleVolume.target(self) -> Target {
  var target = Target { disk: @disk.name, free: @free }
  for size in @editors {
    target.copies.get_or_insert(clip(size), []).push("mine/{size}")
  }

  for size in @ours {
    target.copies.get_or_insert(clip(size), []).push("cardclear/takes/{size}")
  }

  target
}

// `repeats` has the homes of the clips that a card has more than once, apart from the first.
fn carry_out(steps: [Step], repeats: [Text], edit targets: List<Target>) {
  for step in steps {
    edit target = targets[step.target]
    edit paths = target.copies.get_or_insert(step.item.content, [])
    match step.action {
      :move(from) => expect paths.has(from) and not from.starts_with("mine/")
      :transfer(_) => {
        others = paths.filter(path => not repeats.has(path))
        expect not paths.has(step.item.home)
        expect repeats.has(step.item.home)
          or others.is_empty()
          or (step.item.content.size is 4 | 5 and others.all(path => path.starts_with("mine/")))
        target.free -= step.item.content.size
      }
    }

    paths.push(step.item.home)
    expect target.free >= 0
  }
}

fn disks_where(targets: [Target], holds: fn(Target) -> Bool) -> Int {
  Set.of(targets.filter(holds).map(target => target.disk)).size
}

test "a plan protects each card by its stage, gathers its takes and overfills nothing" (
  cards: Few<Few<ClipSize>>,
  volumes: Few<SampleVolume>,
) {
  (bundles, jobs) = bundles_and_jobs(cards.map(clips => clips.map(size => Int(size))), cards.size)
  var targets = volumes.map(volume => volume.target())
  plan = make_plan(jobs, bundles, targets)
  expect plan.stages.map(stage => Int(stage.job)).sorted() == List.filled_by(cards.size, at => at)
  repeats = bundles.filter(bundle => bundle.kind is :sidecar).map(bundle => bundle.items[0].home)
  needed = bundles.sum(bundle => bundle.size())
  if disks_where(targets, target => target.free >= needed) >= 2 {
    expect plan.stages.all(stage => stage.has_room)
  }

  for stage in plan.stages {
    carry_out(stage.steps, repeats, edit targets)
    for size in cards[stage.job] {
      expect not stage.has_room
        or disks_where(targets, target => target.copies.has(clip(size))) >= 2
    }
  }

  carry_out(plan.gathering, repeats, edit targets)
  if plan.stages.all(stage => stage.has_room)
      and bundles.last() is some(last)
      and last.kind is :spanned_take {
    expect disks_where(targets, target => {
      last.items.all(item => target.copies.get(item.content)?.has(item.home) == true)
    }) >= 2
  }
}
