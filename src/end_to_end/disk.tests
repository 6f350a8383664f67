// Reading the description's file, and saving OUT.
import server/scenarios {
  CommandResult, check_all_or_nothing, check_concurrent, read_file, run_command, write_file,
}
import /src/main { files_of, small, unpaired_files, with_description }

test "a description that can't be read exits with 2" with scenarios {
  with_description(small, () => {
    expect run_command("missing.json out") == CommandResult {
      exit_code: 2,
      stderr: "seqfixture: \"missing.json\": no such file or folder\n",
    }
  })
}

test "a folder that has anything in it is left alone" with scenarios {
  with_description(small, () => {
    write_file("out/reference.fa", "mine")
    expect run_command("in out")
      == CommandResult { exit_code: 3, stderr: "seqfixture: can't create out: it already exists\n" }
    expect read_file("out/reference.fa") == "mine"
  })
}

test "a second run leaves the first one's dataset untouched" with scenarios {
  with_description(small, () => {
    expect run_command("in out") == CommandResult {}
    before = files_of("out", "s", unpaired_files)
    expect run_command("in out")
      == CommandResult { exit_code: 3, stderr: "seqfixture: can't create out: it already exists\n" }
    expect files_of("out", "s", unpaired_files) == before
  })
}

test "the working folder is refused" with scenarios {
  stderr = "seqfixture: can't create .: it's the working folder, so name a new one inside it\n"
  with_description(small, () => {
    expect run_command("in .") == CommandResult { exit_code: 3, stderr }
  })
}

fn make_empty_out() {
  scenarios.main_host().edit_disk(disk => { disk.folders["out"] = true })
}

test "whatever fails, there's a whole dataset or none" with scenarios {
  with_description(small, () => check_all_or_nothing("in out"))
}

test "whatever fails, an empty folder gets a whole dataset or stays empty" with scenarios {
  with_description(small, () => {
    make_empty_out()
    check_all_or_nothing("in out")
  })
}

test "a file of mine in a stopped run's leftover survives" with scenarios {
  with_description(small, () => {
    write_file(".partial-tree-of-out/notes.txt", "keep me\n")
    if each(false, true) { make_empty_out() }
    expect run_command("in out") == CommandResult {}
    expect read_file("out/answers/s.sam") is not none
    expect read_file(".partial-tree-of-out/notes.txt") == "keep me\n"
  })
}

test "two runs into one folder don't mix their files" with scenarios {
  with_description(small, () => {
    if each(false, true) { make_empty_out() }
    write_file("other", `{"seed": 2, "reference": {"length": 9}}`)
    check_concurrent("in out", "other out", busy: ["in progress"])
  })
}
