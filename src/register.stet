// The register of which volumes are on which physical disk.
import json { Json }
import ./label { label_file }
import ./names { Name, is_same_name }
import ./refusal { Refusal }

pub const clone_advice = "Delete a clone's {label_file} before you register it"

// `id` is written on the volume too, so it's recognized wherever it's mounted.
pub data Volume { id: Text, name: Name, disk: Name }

pub type Register { pub readonly volumes: List<Volume> = [] }

pub Register is Json { is_saved = true }

pub fn Register.new() -> Register { Register {} }

pub fn Register.find(self, id: Str) -> read Volume? {
  @volumes.first_where(volume => volume.id == id)
}

// Adds a volume, or corrects its name or its disk.
pub fn Register.enter(edit self, take volume: Volume) {
  // A volume stays on its disk unless the editor names it.
  claim every was in old @volumes {
    is_same_name(was.name, (old volume).name)
      or @volumes.has(was)
      or any now in @volumes { now.id == was.id and is_same_name(now.disk, was.disk) }
  }

  claim if succeeds { @volumes.has(old volume) }

  if @volumes.any(other => other.id != volume.id and is_same_name(other.name, volume.name)) {
    fail Refusal("another volume is already called {volume.name}")
  }

  // A clone has its original's label, so a new name on a new disk may be another volume.
  known = @volumes.first_where(other => {
    other.id == volume.id
      and not is_same_name(other.name, volume.name)
      and not is_same_name(other.disk, volume.disk)
  })

  if known is some(original) {
    fail Refusal(
      "that folder is labeled as volume {original.name}, on disk {original.disk}. {clone_advice}. "
        + "If it is that volume, correct its name and its disk one at a time"
    )
  }

  @volumes.retain(other => other.id != volume.id)
  @volumes.push(volume)
}
