// Checks OUT and saves the dataset as it, without changing who may use a folder that's there.
import error
import file_details
import file_trees { TreeWriter }
import io
import system { OpenFile }
import unix { FileInfo, Process }

// A dataset takes an empty folder's place, so the user's shell would be left in one that's gone.
pub fn refuse_working_folder(out: Path) {
  // A run from a folder that the user may not look in, as after sudo, can still write elsewhere.
  is_working_folder = io.is_same_file(out, ".") catch io.Error { reason: :denied, .. } { false }
  if is_working_folder {
    fail error.other("it's the working folder, so name a new one inside it")
  }
}

// The folder appears whole or not at all, and never replaces one that has anything in it.
pub fn save<E>(out: Path, fill: fn(edit TreeWriter) fails E | error.Error | io.Error) {
  options = system.TreeOptions {
    max_total_bytes: Size.largest(),
    max_entries: Size.largest(),
    mode: 0o666,
    allow_empty_target: true,
  }

  file_trees.save_tree_with(out, options, tree => {
    refuse_new_permissions(out)
    fill(edit tree)

    // They may have been changed during a long run.
    refuse_new_permissions(out)
  }) catch error.Error(e) {
    if e.code == "exists" { explain_empty_folder(out) }
    fail e
  }
}

// The library only says "it already exists" of an empty folder that it won't replace.
pub fn explain_empty_folder(out: Path) uses files.read, Process.user {
  found = file_details.metadata(out, follow: false) else return
  if found.kind is not :folder { return }
  names = io.list_names(out) catch io.Error { reason: :denied, .. } { [] }
  if not names.is_empty() { return }
  if found.user != Process.user() { refuse("someone else owns it") }
  if found.mode & 0o500 != 0o500 { refuse("its mode doesn't let you look in it") }
}

// The dataset is built in a draft folder, which then takes an empty OUT's place. What the draft
// gets depends on the umask, the folders around it and the kind of disk, so this looks and doesn't
// guess.
pub fn refuse_new_permissions(out: Path) uses files.read {
  if file_details.metadata(out, follow: false)?.kind != :folder { return }
  had = permissions_of(io.Folder.open_to_read(out).handle)
  draft = open_draft(out) else refuse("its permissions can't be checked")
  if loss(had, permissions_of(draft)) is some(reason) { refuse(reason) }
}

fn refuse(reason: Str) -> never {
  fail error.other("{system.unquoted_line(reason)}, so name a new folder inside it")
}

// The access lists are by the name of their attribute, such as system.posix_acl_default.
type Permissions { mode: Int, user: Int, group: Int, access_lists: Map<Text, List<u8>> }

// Says what would be lost if a folder with the first permissions were given the second.
fn loss(had: Permissions, next: Permissions) -> Text? {
  claim (result is none) == (had == next)

  if had.user != next.user { return "someone else owns it" }
  if had.access_lists != next.access_lists { return "its access list would change" }
  if had.group != next.group {
    return "its group would change from {had.group} to {next.group}"
  }

  if had.mode != next.mode {
    return "its mode would change from {had.mode.to_radix(8, 3)} to {next.mode.to_radix(8, 3)}"
  }

  none
}

fn permissions_of(folder: OpenFile) -> Permissions {
  attributes = file_details.attributes(folder) catch io.Error { reason: :unsupported, .. } { [] }
  var access_lists = Map<Text, List<u8>>()
  for attribute in attributes {
    if not attribute.starts_with("system.") { continue }
    name = attribute.utf8_lossy()
    :ok(list) = FileInfo.get_attribute(folder, name) else refuse("its access list can't be checked")
    access_lists[name] = list
  }

  metadata = file_details.metadata_of(folder)
  Permissions { mode: metadata.mode, user: metadata.user, group: metadata.group, access_lists }
}

// The draft is the only folder in .partial-tree-of-OUT. If that's a leftover which has to stay, the
// library works in one of the same name inside it. Returns none if the draft can't be found, as
// when OUT's name is too long to fit in that one.
fn open_draft(out: Path) -> OpenFile? {
  stage_name = concat([".partial-tree-of-", (try out.name()).bytes])
  :ok(parent) = FileInfo.open_parent(out, :read) else return none
  var stage = try open_in(parent, stage_name)
  while has_folder(stage, stage_name) { stage = try open_in(stage, stage_name) }
  :ok(entries) = FileInfo.read_folder(stage) else return none
  [draft] = entries.filter(entry => has_folder(stage, entry.name)) else return none
  open_in(stage, draft.name)
}

fn has_folder(folder: OpenFile, name: [u8]) -> Bool {
  FileInfo.stat(folder.entry(name), false) is :ok(metadata) and metadata.kind is :folder
}

fn open_in(folder: OpenFile, name: [u8]) -> OpenFile? {
  :ok(opened) = Disk.open(folder.entry(name), :read, :default) else return none
  opened
}
