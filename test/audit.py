#!/usr/bin/env python3
"""Runs the built program, and checks its files against the spec, using only what they say."""
import json
import os
import pathlib
import random
import re
import shutil
import subprocess

OUT = pathlib.Path("out")


def generate(description):
    shutil.rmtree(OUT, ignore_errors=True)
    pathlib.Path("in.json").write_text(json.dumps(description))
    return subprocess.run([os.environ["PROGRAM"], "in.json", OUT], capture_output=True, text=True)


def lines(name):
    return (OUT / name).read_text().splitlines()


def rows(name, comment):
    return [line.split("\t") for line in lines(name) if not line.startswith(comment)]


def fasta(name):
    return "".join(lines(name)[1:])


def turned(bases):
    return bases[::-1].translate(str.maketrans("ACGT", "TGCA"))


def as_splice(reference, change):
    """Returns (start, end, bases), for a change that gives its bases."""
    if change["type"] == "insertion":
        return change["after"], change["after"], change["bases"]
    start = change["at"] - 1
    end = start + change.get("length", 1)
    if change["type"] == "inversion":
        return start, end, turned(reference[start:end])
    return start, end, change.get("base", "")


def applied(reference, splices):
    for start, end, bases in sorted(splices, reverse=True):
        reference = reference[:start] + bases + reference[end:]
    return reference


def expected_record(reference, change):
    """Finds the leftmost position by trying every one, and returns the VCF record as a splice."""
    start, end, bases = as_splice(reference, change)
    if change["type"] in ("substitution", "inversion"):
        return start, end, bases
    goal = applied(reference, [(start, end, bases)])
    for left in range(start + 1):
        right, new = left + end - start, goal[left:left + len(bases)]
        if applied(reference, [(left, right, new)]) == goal:
            if left == 0:
                return 0, right + 1, new + reference[right]
            return left - 1, right, reference[left - 1] + new


def expected_refusal(reference, changes, read_length):
    splices = [as_splice(reference, change) for change in changes]
    if any(reference[start:end] == bases for start, end, bases in splices):
        return "changes nothing"
    taken = []
    for change, (_, end, _) in zip(changes, splices):
        record = expected_record(reference, change)
        taken += range(record[0], max(record[1], end))
    if len(set(taken)) < len(taken):
        return "overlaps"
    if len(applied(reference, splices)) < read_length:
        return "too few for a read"


def check_changes(reference, sample, name):
    """Returns the records, and each sample base's (position, is_inverted) in the reference."""
    records, sources, done = [], [], 0
    for _, position, _, before, after, _, _, info, _, _ in rows(f"answers/{name}.vcf", "#"):
        start = int(position) - 1
        end = start + len(before)
        assert start >= done and reference[start:end] == before != after
        records.append((start, end, after))
        sources += [(at, False) for at in range(done, start)]
        inserted = [None] * (len(after) - 1)
        if "inversion" in info:
            sources += [(at, True) for at in reversed(range(start, end))]
        elif start == 0 and before[-1] == after[-1]:
            sources += inserted + [(end - 1, False)]
        else:
            sources += [(start, False)] + inserted
        done = end
    assert applied(reference, records) == sample
    return records, sources + [(at, False) for at in range(done, len(reference))]


def aligned_bases(reference, row):
    """Walks a SAM line, and returns {offset in the read: (position, is_reversed)}."""
    bases, is_reversed = row[9], bool(int(row[1]) & 16)
    pairs, offset, at, distance = {}, 0, int(row[3]) - 1, 0
    assert re.fullmatch(r"(\d+S)?\d+M(\d+[ID]\d+M)*(\d+S)?", row[5])
    for count, step in re.findall(r"(\d+)(\D)", row[5]):
        for _ in range(int(count)):
            if step == "M":
                pairs[len(bases) - 1 - offset if is_reversed else offset] = (at, is_reversed)
            distance += step in "ID" or (step == "M" and bases[offset] != reference[at])
            offset += step != "D"
            at += step in "MD"
    assert offset == len(bases) and f"NM:i:{distance}" in row
    return pairs


def check_alignments(reference, found, read, sources, is_backward):
    expected = {
        offset: (source[0], source[1] != is_backward)
        for offset, source in enumerate(sources[::-1] if is_backward else sources) if source
    }
    assert [int(row[1]) & ~16 for row in found] == [0 if expected else 4] + [2048] * len(found[1:])
    assert all(row[9] == (turned(read) if int(row[1]) & 16 else read) for row in found)
    pairs = [pair for row in found if expected for pair in aligned_bases(reference, row).items()]
    assert sorted(pairs) == sorted(expected.items())


def check_sample(reference, name, settings):
    sample = fasta(f"answers/{name}.fa")
    records, sources = check_changes(reference, sample, name)
    fastq, origins = lines(f"reads/{name}.fastq"), rows(f"answers/{name}.tsv", "read\t")
    alignments = {}
    for row in rows(f"answers/{name}.sam", "@"):
        alignments.setdefault(row[0], []).append(row)
    assert len(fastq) == 4 * len(origins) == 4 * len(alignments)

    depths = [0] * len(sample)
    for index, (read_name, first, last, strand, errors) in enumerate(origins):
        title, read, plus, qualities = fastq[4 * index:4 * index + 4]
        assert (title, plus) == ("@" + read_name, "+")
        start, end = int(first) - 1, int(last)
        assert len(read) == len(qualities) == end - start == settings["length"]
        origin = {"+": sample[start:end], "-": turned(sample[start:end])}[strand]
        differences = [f"{i + 1}:{a}>{b}" for i, (a, b) in enumerate(zip(origin, read)) if a != b]
        assert errors == (",".join(differences) or ".")
        check_alignments(reference, alignments[read_name], read, sources[start:end], strand == "-")
        for at in range(start, end):
            depths[at] += 1
    assert min(depths) >= settings["depth"]
    return sample, records


def random_change(rng, size):
    kind = rng.choice(["substitution", "insertion", "deletion", "inversion"])
    at = rng.randint(1, size)
    if kind == "substitution":
        return {"type": kind, "at": at, "base": rng.choice("ACGT")}
    if kind == "insertion":
        bases = rng.choice(["A", "T", "AT", "TA", "ATA", "GGCGGCGG"])
        return {"type": kind, "after": rng.randint(0, size), "bases": bases}
    return {"type": kind, "at": at, "length": rng.randint(1, min(5, size - at + 1))}


def audit_small(seed):
    """Tries a crowded reference that's full of repeats, and returns how it went."""
    rng = random.Random(seed)
    reference = "".join(rng.choice(["A", "T", "AT", "G", "CAG"]) * rng.randint(1, 4) for _ in range(8))
    changes = [random_change(rng, len(reference)) for _ in range(rng.randint(1, 4))]
    settings = {"length": rng.randint(2, 16), "depth": 2, "error_rate": rng.choice([0, 0.1, 1])}
    result = generate({
        "seed": seed,
        "reference": {"length": len(reference), "repeats": [{"at": [1], "unit": reference}]},
        "reads": settings,
        "samples": [{"name": "s", "changes": changes}],
    })
    refusal = expected_refusal(reference, changes, settings["length"])
    if refusal:
        assert result.returncode == 1 and refusal in result.stderr and not OUT.exists(), result
        return refusal
    assert result.returncode == 0 and fasta("reference.fa") == reference, result
    sample, records = check_sample(reference, "s", settings)
    assert sample == applied(reference, [as_splice(reference, change) for change in changes])
    assert records == sorted(expected_record(reference, change) for change in changes)
    return "made"


def audit_large():
    """Tries a genome the size of a large virus's, with random bases in its changes."""
    kinds = [
        lambda at: {"type": "substitution", "at": at},
        lambda at: {"type": "insertion", "after": at, "length": 1 + at % 199},
        lambda at: {"type": "deletion", "at": at, "length": 1 + at % 199},
        lambda at: {"type": "inversion", "at": at, "length": 20 + at % 199},
    ]
    settings = {"length": 150, "depth": 5, "error_rate": 0.01}
    result = generate({
        "seed": -1,
        "reference": {"length": 200_000},
        "reads": settings,
        "samples": [{"name": "s", "changes": [kinds[i % 4](500 * i) for i in range(1, 400)]}],
    })
    assert result.returncode == 0, result
    assert len(check_sample(fasta("reference.fa"), "s", settings)[1]) == 399


outcomes = []
for seed in range(600):
    try:
        outcomes.append(audit_small(seed))
    except AssertionError:
        print("failed with", pathlib.Path("in.json").read_text())
        raise
assert outcomes.count("made") > 200 and outcomes.count("overlaps") > 100
audit_large()
