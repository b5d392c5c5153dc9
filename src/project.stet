// The folder where the program keeps its own records.
import io
import json { Json }
import ./catalog { Catalog }
import ./refusal { Refusal }
import ./register { Register }
import ./surroundings { refuse_project_on_card }

fn catalog_file(project: Path) -> Path { "{project}/cards.json" }

fn register_file(project: Path) -> Path { "{project}/register.json" }

pub spec fn is_record_of(project: Path, file: Path) -> Bool {
  any catalog_file(folder) returned path { folder == project and path == file }
    or any register_file(folder) returned path { folder == project and path == file }
}

pub fn load_catalog(project: Path) -> Catalog {
  claim before io.read(file, _) { is_record_of(project, file) }

  catalog = load(catalog_file(project), Catalog.new())
  if not catalog.lists_every_piece() {
    fail Refusal("{project}/cards.json is damaged: a take has a piece that's on no card")
  }

  catalog
}

pub fn change_catalog(project: Path, change: fn(edit Catalog) fails Refusal) {
  update(project, catalog_file(project), Catalog.new(), change)
}

pub fn load_register(project: Path) -> Register { load(register_file(project), Register.new()) }

pub fn change_register(project: Path, change: fn(edit Register) fails Refusal) {
  update(project, register_file(project), Register.new(), change)
}

fn load<T: Json + Owned>(file: Path, take empty: T) -> T {
  claim before io.read(opened, _) { opened == file }

  saved = io.read(file) catch io.Error { reason: :missing, .. } { return empty }
  json.decode_saved<T>(saved) catch e { fail Refusal("{file} is damaged: {e}") }
}

fn update<T: Json + Owned>(
  project: Path,
  file: Path,
  take empty: T,
  change: fn(edit T) fails Refusal,
) {
  claim never uses files except [files.read, io.make_folders, io.lock, io.save]
  claim before io.make_folders(folder, _) { refuse_project_on_card(project: folder) returned _ }
  claim before io.save(saved, _, _) { saved == file and refuse_project_on_card(project) returned _ }

  refuse_project_on_card(project, load_catalog(project).listings)
  io.make_folders(project)
  _lock = io.lock("{project}/")
  var records = load(file, empty)
  change(edit records)
  io.save(file, json.pretty(json.encode(records)))
}
