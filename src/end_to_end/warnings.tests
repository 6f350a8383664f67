// The warning that a change keeps random substitutions out of a repeat.
import server/scenarios { CommandResult, run_command, write_file }
import /src/helpers { describe, describe_sample }
import /src/main { expect_run_is_refused, positions_of, with_description }

const long_repeat = `{"at": [101], "unit": "CAG", "copies": 200}`
const at_right_end = `{"type": "insertion", "after": 700, "bases": "CAGCAG"}`

fn warning(sample: Str, change: Str, span: Str) -> Text {
  taken = "slides left in a repeat, and so takes up the bases at {span}"
  "seqfixture: warning: sample {sample}: {change} {taken}; no random substitution can fall there\n"
}

test "a repeat that random substitutions miss is warned of, and its left end avoids that"
    with scenarios {
  at_left_end = at_right_end.replace("700", "100")
  right = describe_sample("patient", [at_right_end], random_substitutions: 100)
  left = describe_sample("patient", [at_left_end], random_substitutions: 100)
  source = describe(seed: 1, length: 1000, repeats: [long_repeat], samples: [right])
  with_description(source, () => {
    write_file("left", describe(seed: 1, length: 1000, repeats: [long_repeat], samples: [left]))
    expect run_command("in out")
      == CommandResult { stderr: warning("patient", "the insertion after 700", "100-700") }
    expect run_command("left again") == CommandResult {}
    expect positions_of("substitution", "patient").count(at => at is 101..=700) == 0
    expect positions_of("substitution", "patient", "again").count(at => at is 101..=700) == 52
  })
}

test "a slide of 10 bases is warned of, and one of 9 isn't" with scenarios {
  (at, stderr) = each((111, warning("patient", "the deletion at 111", "100-111")), (110, ""))
  repeats = [`{"at": [100], "unit": "C"}`, `{"at": [101], "unit": "A", "copies": 20}`]
  deletion = "\{\"type\": \"deletion\", \"at\": {at}, \"length\": 1}"
  patient = describe_sample("patient", [deletion], random_substitutions: 1)
  source = describe(seed: 1, length: 400, repeats: repeats, samples: [patient])
  with_description(source, () => { expect run_command("in out") == CommandResult { stderr } })
}

test "each sample that asks for random substitutions gets its own warning" with scenarios {
  family = [("mother", 1), ("control", 0), ("child", 5)]
  described = family.map(
    ((name, count)) => describe_sample(name, [at_right_end], random_substitutions: count)
  )
  stderr =
    ["mother", "child"].map(name => warning(name, "the insertion after 700", "100-700")).join("")
  source = describe(seed: 1, length: 1000, repeats: [long_repeat], samples: described)
  with_description(source, () => { expect run_command("in out") == CommandResult { stderr } })
}

test "a run that fails prints no warning" with scenarios {
  warned = describe_sample("mother", [at_right_end], random_substitutions: 1)
  crowded = describe_sample("patient", [at_right_end], random_substitutions: 400)
  source = describe(seed: 1, length: 1000, repeats: [long_repeat], samples: [warned, crowded])
  with_description(source, () => {
    expect_run_is_refused("sample patient: random_substitutions is 400, but it has room for 399")

    write_file("in", describe(seed: 1, length: 1000, repeats: [long_repeat], samples: [warned]))
    scenarios.main_host().edit_disk(disk => { disk.syncs_before_failure = 0 })
    result = run_command("in out")
    expect result.exit_code == 3 and not result.stderr.contains("warning")
  })
}
