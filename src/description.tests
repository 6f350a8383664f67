fn parse_with(fields: Str) -> Description {
  parse("\{\"seed\": 1, \"reference\": \{\"length\": 9}, {fields}}")
}

fn parse_change(change: Str) -> Description {
  parse_with("\"samples\": [\{\"name\": \"s\", \"changes\": [{change}]}]")
}

test "what's left out has the default that README.md gives" {
  expect parse_with(`"samples": [{"name": "s"}]`) == Description {
    seed: 1,
    reference: Reference { name: "chr1", length: 9, gc_content: 0.5, repeats: [] },
    reads: Sequencing { length: 100, depth: 10, error_rate: 0.01 },
    samples: [Sample { name: "s", changes: [], random_substitutions: 0 }],
  }
}

test "a change that's unclear or out of range is refused" {
  change = each(
    `{"type": "substitution", "at": 0}`,
    `{"type": "substitution", "at": 1, "base": "AC"}`,
    `{"type": "substitution", "at": 1, "base": "N"}`,
    `{"type": "substitution", "at": 1, "bases": "A"}`,
    `{"type": "insertion", "after": 1}`,
    `{"type": "insertion", "after": 1, "bases": "A", "length": 1}`,
    `{"type": "insertion", "after": 1, "bases": ""}`,
    `{"type": "insertion", "after": -1, "length": 1}`,
    `{"type": "deletion", "at": 1, "length": 0}`,
    `{"type": "deletion", "at": 1, "at": 2, "length": 1}`,
    `{"type": "inversion", "at": 1.5, "length": 2}`,
    `{"type": "inversion", "at": 2147483648, "length": 2}`,
    `{"type": "duplication", "at": 1, "length": 2}`,
  )
  expect parse_change(`{"type": "deletion", "at": 1, "length": 1}`) succeeds
  expect parse_change(change) fails Refusal { .. }
}

test "the number of random substitutions is a whole number from 0 to 2,147,483,647" {
  start = `"samples": [{"name": "s", "random_substitutions": `
  expect parse_with(start + each("0", "2147483647") + "}]") succeeds
  expect parse_with(start + each("-1", "2147483648", "1.5", `"5"`, "null") + "}]") fails Refusal {
    ..,
  }
}

test "reads that couldn't cover a sample are refused" {
  expect parse_with(`"reads": {"length": 2, "depth": 1}`) succeeds
  expect parse_with(each(`"reads": {"length": 1}`, `"reads": {"depth": 0}`)) fails Refusal { .. }
}

test "fragments need a whole mean and sd, and may be no shorter than a read" {
  fields = each(
    `"mean": 300`,
    `"sd": 0`,
    `"mean": 300.5, "sd": 0`,
    `"mean": 300, "sd": 0.5`,
    `"mean": 300, "sd": 0, "max": 400`,
    `"mean": 99, "sd": 0`,
    `"mean": 2147483647, "sd": 2147483647`,
  )
  expect parse_with(`"reads": {"fragments": {"mean": 100, "sd": 0}}`) succeeds
  expect parse_with(`"reads": {"fragments": {` + fields + "}}") fails Refusal { .. }
}

test "a sample's name can't leave its folder or break a line of a file" {
  name = each("", "..", "a/b", "a b", `a\tb`, `a\n`, "-a", "a,b", "é", "a".repeat(201))
  expect parse_with("\"samples\": [\{\"name\": \"{"a".repeat(200)}\"}]") succeeds
  expect parse_with("\"samples\": [\{\"name\": \"{name}\"}]") fails Refusal { .. }
}
