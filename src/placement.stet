// Chooses the volumes that each bundle goes on.
import ./content { Content }
import ./layout { Bundle, BundleKind, Item, takes_folder }
import ./names { is_same_name }
import ./transfer { Progress, aside_folder }

// A connected volume.
pub data Target {
  disk: Text,
  free: Int,
  copies: Map<Content, List<Text>> = Map(),  // the paths of its verified copies
  started: Map<Content, Progress> = Map(),   // its interrupted transfers
  filled: Set<Text> = Set(),                 // the homes that have any file in them
}

pub type Action = transfer(bytes: Int) | move(from: Text)

// Returns what it takes for this volume to hold the item, or none if it does already.
pub fn Target.action_for(self, item: Item, kind: BundleKind) -> Action? {
  transfer = Action.transfer(item.content.size - (@started.get(item.content)?.saved else 0))
  paths = @copies.get(item.content) else return transfer
  if paths.has(item.home) { return none }

  if kind is :sidecar { return transfer }
  if move_own(item, paths) is some(move) { return move }

  // The editor's copy of a clip will do, unless a wrong file is in the clip's home. One that's in
  // another file's home isn't the editor's.
  will_do =
    kind is :clip and not @filled.has(item.home) and paths.any(path => not @filled.has(path))
  if will_do { none } else { transfer }
}

// A copy that the editor made is never moved, since an edit may link to it.
fn move_own(item: Item, paths: [Text]) -> Action? {
  own = paths.first_where(path => {
    path == item.card_home
      or path.starts_with("{takes_folder}/")
      or path.starts_with("{aside_folder}/")
  })

  Action.move(try own)
}

// How much more of the volume the item would take up.
pub fn Target.bytes_for(self, item: Item, kind: BundleKind) -> Int {
  if @action_for(item, kind) is not some(:transfer(_)) { return 0 }
  item.content.size - (@started.get(item.content)?.written else 0)
}

fn Target.cost_of(self, bundle: Bundle) -> Int {
  bundle.items.sum(item => @bytes_for(item, bundle.kind))
}

// How many bytes a volume would have to take, and how many it has left.
data Offer { target: Size, disk: Text, cost: Int, room: Int }

// Takes the first offer that has room, and the next that has room on another disk.
fn choose(offers: [Offer]) -> List<Offer> {
  claim every offer in result { offers.has(offer) and offer.cost <= offer.room }
  claim result.size <= 2
  claim if result.size == 2 { not is_same_name(result[0].disk, result[1].disk) }

  // It settles for fewer only if no two disks have room.
  claim every a in offers {
    every b in offers {
      if a.cost <= a.room and b.cost <= b.room and not is_same_name(a.disk, b.disk) {
        result.size == 2
      }
    }
  }

  first = offers.first_where(offer => offer.cost <= offer.room) else return []
  second = offers.first_where(
    offer => offer.cost <= offer.room and not is_same_name(offer.disk, first.disk)
  ) else return [first]
  [first, second]
}

// Bundles and targets are known by their positions. `room` is what each target has left, and
// `chosen` has the targets of each bundle that's been placed.
pub type Placement { room: List<Int>, pub readonly chosen: Map<Size, List<Size>> = Map() }

pub fn Placement.new(targets: [Target]) -> Placement {
  Placement { room: targets.map(target => target.free) }
}

// Places one card's bundles, and returns whether each got two disks.
pub fn Placement.place(edit self, card: [Size], bundles: [Bundle], targets: [Target]) -> Bool {
  unplaced = card.filter(at => not @chosen.has(at))

  // A card is easier to import if it's all in one place, so two volumes that can take it come
  // first.
  whole = @offers(targets, target => unplaced.sum(at => target.cost_of(bundles[at])))
  in_use = Set.of(card.flat_map(at => copy @chosen.get(at) else []))
  ranked = whole.sorted_by(offer => (offer.cost, not in_use.has(offer.target), -offer.room))
  preferred = choose(ranked).map(offer => offer.target)

  // Failing that, the largest bundles go first, each where it fits most tightly.
  for at in unplaced.sorted_by(at => -bundles[at].size()) {
    offers = @offers(targets, target => target.cost_of(bundles[at]))
    taken =
      choose(offers.sorted_by(offer => (offer.cost, not preferred.has(offer.target), offer.room)))
    for offer in taken { @room[offer.target] -= offer.cost }
    @chosen[at] = taken.map(offer => offer.target)
  }

  card.all(at => @chosen.get(at)?.size == 2)
}

fn Placement.offers(self, targets: [Target], cost: fn(Target) -> Int) -> List<Offer> {
  List.filled_by(targets.size, at => {
    Offer { target: at, disk: targets[at].disk, cost: cost(targets[at]), room: @room[at] }
  })
}
