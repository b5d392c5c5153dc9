// The rule for when a card may be reused.
import ./card { CardFile, Reading }
import ./content { Content }
import ./names { is_same_name }

// The physical disk of each verified copy. It's looked up by content, so no name can match.
pub type DisksHolding = Map<Content, List<Text>>

pub data Verdict { is_protected: Bool, unprotected: List<CardFile> }

pub spec fn is_on_two_disks(content: Content, holding: DisksHolding) -> Bool {
  holding.get(content) is some(disks) and any first in disks {
    any second in disks { not is_same_name(first, second) }
  }
}

fn has_two_disks(content: Content, holding: DisksHolding) -> Bool {
  claim result == is_on_two_disks(content, holding)

  disks = holding.get(content) else return false
  first = disks.first() else return false
  disks.any(disk => not is_same_name(first, disk))
}

pub fn judge(card: Reading, holding: DisksHolding) -> Verdict {
  // An empty folder is more likely a reader with no card in it, so it's never cleared.
  claim result.is_protected
    == (card.files.size > 0
      and card.obstacles.is_empty()
      and every file in card.files { is_on_two_disks(file.content, holding) })

  // It lists every unprotected file, and no other.
  claim every file in card.files {
    is_on_two_disks(file.content, holding) or result.unprotected.has(file)
  }

  claim every file in result.unprotected {
    card.files.has(file) and not is_on_two_disks(file.content, holding)
  }

  // If the card is wiped and then any one disk dies, no file is lost.
  claim if result.is_protected {
    every dead: Text {
      every file in card.files {
        holding.get(file.content) is some(disks)
          and any disk in disks { not is_same_name(disk, dead) }
      }
    }
  }

  unprotected = card.files.filter(file => not has_two_disks(file.content, holding))
  is_protected = card.files.size > 0 and card.obstacles.is_empty() and unprotected.is_empty()
  Verdict { is_protected, unprotected }
}
