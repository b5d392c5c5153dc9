// The register of which volumes are on which physical disk.
import json { Json }
import ./names { Name, is_same_name }
import ./refusal { Refusal }

// `id` is written on the volume too, so it's recognized wherever it's mounted.
pub data Volume { id: Text, name: Name, disk: Name }

pub type Register { pub readonly volumes: List<Volume> = [] }

pub Register is Json { is_saved = true }

pub fn Register.new() -> Register { Register {} }

pub fn Register.find(self, id: Str) -> read Volume? {
  @volumes.first_where(volume => volume.id == id)
}

// Adds a volume, or corrects its name and its disk.
pub fn Register.enter(edit self, take volume: Volume) {
  // A volume stays on its disk unless the editor names it.
  claim every was in old @volumes {
    is_same_name(was.name, (old volume).name)
      or any now in @volumes { now.id == was.id and is_same_name(now.disk, was.disk) }
  }

  if @volumes.any(other => other.id != volume.id and is_same_name(other.name, volume.name)) {
    fail Refusal("another volume is already called {volume.name}")
  }

  @volumes.retain(other => other.id != volume.id)
  @volumes.push(volume)
}
