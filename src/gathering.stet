// The rule for when a take has been put together.
import ./drive { Drive }
import ./layout { Bundle }
import ./names { is_same_name }
import ./report { say }
import ./status { Status }

spec fn is_whole_on(bundle: Bundle, drive: Drive) -> Bool {
  every item in bundle.items { drive.paths_of(item.content).has(item.home) }
}

spec fn is_whole_on_two_disks(bundle: Bundle, drives: [Drive]) -> Bool {
  any first in drives {
    any second in drives {
      not is_same_name(first.volume.disk, second.volume.disk)
        and is_whole_on(bundle, first)
        and is_whole_on(bundle, second)
    }
  }
}

// This goes by the copies that are on the drives, and not by what was planned.
pub fn check_takes(takes: [Bundle], drives: [Drive]) -> Status {
  claim (result is :done) == every bundle in takes { is_whole_on_two_disks(bundle, drives) }

  scattered = takes.filter(bundle => not is_gathered(bundle, drives))
  for bundle in scattered {
    say("The take that starts with {bundle.items[0].title()} isn't whole on two of these disks.")
  }

  if scattered.is_empty() { :done } else { :unfinished }
}

fn is_gathered(bundle: Bundle, drives: [Drive]) -> Bool {
  claim result == is_whole_on_two_disks(bundle, drives)

  first = drives.first_where(drive => has_all(drive, bundle)) else return false
  drives.any(
    other => not is_same_name(first.volume.disk, other.volume.disk) and has_all(other, bundle)
  )
}

fn has_all(drive: Drive, bundle: Bundle) -> Bool {
  bundle.items.all(item => drive.paths_of(item.content).has(item.home))
}
