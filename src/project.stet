// The folder where the program keeps its own records.
import io
import json { Json }
import ./catalog { Catalog }
import ./refusal { Refusal }
import ./register { Register }
import ./surroundings { refuse_project_on_card }

pub fn load_catalog(project: Path) -> Catalog {
  catalog = load("{project}/cards.json", Catalog.new())
  if not catalog.lists_every_piece() {
    fail Refusal("{project}/cards.json is damaged: a take has a piece that's on no card")
  }

  catalog
}

pub fn change_catalog(project: Path, change: fn(edit Catalog) fails Refusal) {
  update(project, "{project}/cards.json", Catalog.new(), change)
}

pub fn load_register(project: Path) -> Register { load("{project}/register.json", Register.new()) }

pub fn change_register(project: Path, change: fn(edit Register) fails Refusal) {
  update(project, "{project}/register.json", Register.new(), change)
}

fn load<T: Json + Owned>(file: Path, take empty: T) -> T {
  saved = io.read(file) catch io.Error { reason: :missing, .. } { return empty }
  json.decode_saved<T>(saved) catch e { fail Refusal("{file} is damaged: {e}") }
}

fn update<T: Json + Owned>(
  project: Path,
  file: Path,
  take empty: T,
  change: fn(edit T) fails Refusal,
) {
  claim never uses files except [files.read, io.make_folders, io.lock, io.save]
  claim before io.make_folders(folder, _) { refuse_project_on_card(project: folder) returned _ }
  claim before io.save(saved, _, _) { saved == file and refuse_project_on_card(project) returned _ }

  refuse_project_on_card(project, load_catalog(project).listings)
  io.make_folders(project)
  _lock = io.lock("{project}/")
  var records = load(file, empty)
  change(edit records)
  io.save(file, json.pretty(json.encode(records)))
}
