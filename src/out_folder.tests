import system { FakeDisk }
import unix { FakeProcess, FileControl, Process }

with Fs, Disk, FileInfo, FileControl = FakeDisk.new(), Process = FakeProcess.new()

test "a working folder that can't be looked in doesn't stop a run" {
  io.make_folders("/empty")
  Fs.denied = ["."]
  expect io.is_same_file("/empty", ".") fails io.Error { reason: :denied, .. }
  expect refuse_working_folder("/empty") succeeds
}

fn save_one_file(meanwhile: fn() fails io.Error) -> Text {
  save("out", tree => {
    tree.add_file("a", add => add("text"))
    meanwhile()
  }) catch e {
    return "{e}"
  }

  "saved"
}

fn mode_of_out() -> Int? { file_details.metadata("out", follow: false)?.mode }

test "an empty folder keeps its mode, or is refused before any work is done" {
  (mode, expected) = each(
    (0o755, "saved"),
    (0o700, "saved"),
    (0o775, "its mode would change from 775 to 755, so name a new folder inside it"),
    (0o2770, "its mode would change from 2770 to 750, so name a new folder inside it"),
  )
  io.make_folders("out")
  file_details.chmod("out", mode)
  var has_worked = false
  expect save_one_file(() => { has_worked = true }) == expected
  expect mode_of_out() == mode and has_worked == (expected == "saved")
  expect io.list_names(".") == ["out"] and io.exists("out/a") == has_worked
}

test "a folder with another group is refused" {
  io.make_folders("out")
  file_details.chown("out", none, 50)
  expect save_one_file(() => {})
    == "its group would change from 50 to 0, so name a new folder inside it"
}

test "a folder with an access list is refused, and other attributes don't matter" {
  (attribute, expected) = each(
    ("system.nfs4_acl", "its access list would change, so name a new folder inside it"),
    ("user.comment", "saved"),
  )
  io.make_folders("out")
  FileInfo.read_attributes.answer_next(:ok([copy attribute.bytes]))
  if attribute.starts_with("system.") { FileInfo.get_attribute.answer_next(:ok([1])) }
  expect save_one_file(() => {}) == expected
}

test "a disk that has no access lists doesn't stop a run" {
  io.make_folders("out")
  FileInfo.read_attributes.answer_next(:failed(:unsupported))
  expect save_one_file(() => {}) == "saved"
}

test "a folder that's made private during a run stays private" {
  if each(true, false) { io.make_folders("out") }
  outcome = save_one_file(() => {
    io.make_folders("out")
    file_details.chmod("out", 0o700)
  })

  expect outcome == "its mode would change from 700 to 755, so name a new folder inside it"
  expect mode_of_out() == 0o700 and io.list_names("out").is_empty()
}

test "an empty folder that someone else owns is refused as theirs" {
  io.make_folders("out")
  file_details.chmod("out", 0o777)
  file_details.chown("out", 1234, none)
  expect save_one_file(() => {}) == "someone else owns it, so name a new folder inside it"
}

test "an empty folder is never refused without advice" {
  io.make_folders("out")
  file_details.chmod("out", each(0, 0o300, 0o400, 0o500, 0o600, 0o700, 0o755, 0o777, 0o1777))
  file_details.chown("out", each(0, 1234), each(0, 50))
  outcome = save_one_file(() => {})
  expect outcome == "saved" or outcome.ends_with(", so name a new folder inside it")
}

test "whoever owns it, a full folder, a file or a link already exists" {
  io.make_folders("empty")
  match each(0..3) {
    0 => io.make_folders("out/mine")
    1 => io.save("out", "mine")
    else => file_details.make_symlink("empty", "out")
  }

  file_details.chown("out", each(0, 1234), none)
  expect save_one_file(() => {}) == "it already exists"
}
