#!/usr/bin/env python3
"""Runs the built program, and checks its files against the spec, using only what they say."""
import collections
import itertools
import json
import math
import os
import pathlib
import random
import re
import shutil

from program import run

OUT = pathlib.Path("out")
ANSWER_FILES = ["answers/{}.fa", "answers/{}.vcf", "answers/{}.tsv", "answers/{}.sam"]
SINGLE_FLAGS = 4 | 16 | 2048  # Unmapped, reverse and supplementary.
MIN_WARNED_SLIDE = 10

Read = collections.namedtuple("Read", "bases start end is_backward")


def fastq_files(settings):
    if "fragments" in settings:
        return ["reads/{}_R1.fastq", "reads/{}_R2.fastq"]
    return ["reads/{}.fastq"]


def generate(description):
    shutil.rmtree(OUT, ignore_errors=True)
    pathlib.Path("in.json").write_text(json.dumps(description))
    return run("in.json", OUT)


def lines(name):
    return (OUT / name).read_text().splitlines()


def rows(name, comment):
    return [line.split("\t") for line in lines(name) if not line.startswith(comment)]


def fasta(name, title):
    first, *rest = lines(name)
    assert first == ">" + title and all(re.fullmatch("[ACGT]{1,60}", line) for line in rest)
    assert all(len(line) == 60 for line in rest[:-1])
    return "".join(rest)


def turned(bases):
    return bases[::-1].translate(str.maketrans("ACGT", "TGCA"))


def as_splice(reference, change):
    """Returns (start, end, bases), for a change that gives its bases."""
    if change["type"] == "insertion":
        return change["after"], change["after"], change["bases"]
    start = change["at"] - 1
    end = start + change.get("length", 1)
    if change["type"] == "inversion":
        return start, end, turned(reference[start:end])
    return start, end, change.get("base", "")


def applied(reference, splices):
    for start, end, bases in sorted(splices, reverse=True):
        reference = reference[:start] + bases + reference[end:]
    return reference


def expected_record(reference, change):
    """Finds the leftmost position by trying every one, and returns the VCF record as a splice."""
    start, end, bases = as_splice(reference, change)
    if change["type"] in ("substitution", "inversion"):
        return start, end, bases
    goal = applied(reference, [(start, end, bases)])
    for left in range(start + 1):
        right, new = left + end - start, goal[left:left + len(bases)]
        if applied(reference, [(left, right, new)]) == goal:
            if left == 0:
                return 0, right + 1, new + reference[right]
            return left - 1, right, reference[left - 1] + new


def taken_up(reference, changes):
    """Lists the bases that the changes take up, counting from 0, once for each change."""
    taken = []
    for change in changes:
        start, end, _ = expected_record(reference, change)
        taken += range(start, max(end, as_splice(reference, change)[1]))
    return taken


def expected_refusal(reference, changes, settings, random_substitutions=0):
    splices = [as_splice(reference, change) for change in changes]
    if any(reference[start:end] == bases for start, end, bases in splices):
        return "changes nothing"
    taken = taken_up(reference, changes)
    if len(set(taken)) < len(taken):
        return "overlaps"
    if random_substitutions > len(reference) - len(taken):
        return f"room for {len(reference) - len(taken)}\n"
    size, fragments = len(applied(reference, splices)), settings.get("fragments")
    if fragments and size < 2 * (fragments["mean"] + 3 * fragments["sd"]):
        return "twice the longest fragment"
    if size < settings["length"]:
        return "too few for a read"


def expected_warnings(reference, changes):
    """Returns the lines for a sample `s` that asks for random substitutions, from left to right."""
    warnings = []
    for change in sorted(changes, key=lambda change: as_splice(reference, change)):
        start, end, bases = as_splice(reference, change)
        goal = applied(reference, [(start, end, bases)])
        if change["type"] in ("insertion", "deletion") and any(
            applied(reference, [(left, left + end - start, goal[left:left + len(bases)])]) == goal
            for left in range(start) if start - left >= MIN_WARNED_SLIDE
        ):
            taken = taken_up(reference, [change])
            place = f"after {start}" if bases else f"at {start + 1}" + f"-{end}" * (end > start + 1)
            warnings.append(
                f"seqfixture: warning: sample s: the {change['type']} {place} slides left in a repeat,"
                f" and so takes up the bases at {taken[0] + 1}-{taken[-1] + 1};"
                " no random substitution can fall there"
            )
    return warnings


def check_reference(described):
    """Checks the reference and repeats.bed against the description, and returns the reference."""
    chromosome = described.get("name", "chr1")
    reference = fasta("reference.fa", chromosome)
    assert len(reference) == described["length"]
    stretches = []
    for number, repeat in enumerate(described.get("repeats", []), 1):
        unit = repeat.get("unit") or reference[repeat["at"][0] - 1:][:repeat["unit_length"]]
        if "unit_length" in repeat:
            assert all(unit[:size] * (len(unit) // size) != unit for size in range(1, len(unit)))
        letters = unit.upper() * repeat.get("copies", 1)
        for at in repeat["at"]:
            assert reference.startswith(letters, at - 1)
            stretches.append((at - 1, at - 1 + len(letters), f"repeat{number}"))
    assert lines("answers/repeats.bed") == [
        f"{chromosome}\t{start}\t{end}\t{label}" for start, end, label in sorted(stretches)
    ]
    return reference


def check_vcf(chromosome, reference, sample, described):
    """Returns the records, and each sample base's (position, is_inverted, part) in the reference.

    A new part begins at each end of an inversion.
    """
    name = described["name"]
    header = [line for line in lines(f"answers/{name}.vcf") if line.startswith("#")]
    assert f"##contig=<ID={chromosome},length={len(reference)}>" in header
    assert header[-1].split("\t")[9:] == [name]
    changes = sorted(described["changes"], key=lambda change: change.get("at", change.get("after")))
    listed = rows(f"answers/{name}.vcf", "#")
    assert len(listed) == len(changes)

    records, sources, done, part = [], [], 0, 0
    for row, change in zip(listed, changes):
        position, before, after = row[1], row[3], row[4]
        info = f"KIND={change['type']};DESCRIBED={change.get('at', change.get('after'))}"
        assert row == [chromosome, position, ".", before, after, ".", "PASS", info, "GT", "1"]
        start = int(position) - 1
        end = start + len(before)
        assert start >= done and reference[start:end] == before != after and before and after
        records.append((start, end, after))
        sources += [(at, False, part) for at in range(done, start)]
        inserted = [None] * (len(after) - 1)
        if change["type"] == "inversion":
            sources += [(at, True, part + 1) for at in reversed(range(start, end))]
            part += 2
        elif start == 0 and before[-1] == after[-1]:
            sources += inserted + [(end - 1, False, part)]
        else:
            sources += [(start, False, part)] + inserted
        done = end
    assert applied(reference, records) == sample
    return records, sources + [(at, False, part) for at in range(done, len(reference))]


def aligned_bases(reference, row):
    """Walks a SAM line, and returns {offset in the read: (position, is_reversed)}."""
    bases, is_reversed = row[9], bool(int(row[1]) & 16)
    pairs, offset, at, distance = {}, 0, int(row[3]) - 1, 0
    assert re.fullmatch(r"(\d+S)?\d+M(\d+[ID]\d+M)*(\d+S)?", row[5])
    for count, step in re.findall(r"(\d+)(\D)", row[5]):
        for _ in range(int(count)):
            if step == "M":
                pairs[len(bases) - 1 - offset if is_reversed else offset] = (at, is_reversed)
            distance += step in "ID" or (step == "M" and bases[offset] != reference[at])
            offset += step != "D"
            at += step in "MD"
    assert offset == len(bases) and row[12] == f"NM:i:{distance}"
    return pairs


def check_alignments(chromosome, reference, found, read, sources, is_backward):
    expected = {}
    for offset, source in enumerate(sources[::-1] if is_backward else sources):
        if source:
            at, is_inverted, part = source
            expected.setdefault(part, {})[offset] = (at, is_inverted != is_backward)
    assert all(row[9] == (turned(read) if int(row[1]) & 16 else read) for row in found)
    if not expected:
        assert [row[1:6] + row[12:] for row in found] == [["4", "*", "0", "0", "*"]]
        return

    # There's a line for each part. The primary one comes first, and no other is longer.
    parts = [aligned_bases(reference, row) for row in found]
    assert sorted(parts, key=min) == list(expected.values())
    assert [int(row[1]) & ~16 for row in found] == [0] + [2048] * len(found[1:])
    assert len(parts[0]) == max(map(len, parts))
    for row in found:
        others = "".join(sa_entry(other) for other in found if other is not row)
        assert (row[2], row[4]) == (chromosome, "60")
        assert row[13:] == (["SA:Z:" + others] if others else [])


def sa_entry(row):
    strand = "-" if int(row[1]) & 16 else "+"
    return f"{row[2]},{row[3]},{strand},{row[5]},{row[4]},{row[12].split(':')[2]};"


def without_mate(row):
    """Returns the SAM line as it would be for a single read."""
    place = ["*", "0"] if row[5] == "*" else row[2:4]
    return [row[0], str(int(row[1]) & SINGLE_FLAGS), *place, *row[4:6], "*", "0", "0", *row[9:]]


def check_mate_columns(reference, mates, fragments):
    """Checks what each of a pair's SAM lines says about the pair."""
    primaries = [found[0] for found in mates]
    is_mapped = [row[5] != "*" for row in primaries]
    is_reversed = [bool(int(row[1]) & 16) for row in primaries]
    positions = [int(row[3]) for row in primaries]
    size, is_proper = 0, False
    if all(is_mapped):
        aligned = [at for row in primaries for at, _ in aligned_bases(reference, row).values()]
        size = len(range(min(aligned), max(aligned) + 1))
        is_proper = (
            is_reversed[0] != is_reversed[1]
            and positions[is_reversed.index(False)] <= positions[is_reversed.index(True)]
            and abs(size - fragments["mean"]) <= 3 * fragments["sd"]
        )
    positive = min([0, 1], key=lambda mate: (positions[mate], is_reversed[mate], mate))
    for own, other in [(0, 1), (1, 0)]:
        flags = 1 + 2 * is_proper + 8 * (not is_mapped[other]) + 32 * is_reversed[other] + (64 << own)
        for row in mates[own]:
            length = 0 if int(row[1]) & 2048 else size if own == positive else -size
            assert int(row[1]) & ~SINGLE_FLAGS == flags
            assert row[6:9] == ["=" if any(is_mapped) else "*", str(positions[other]), str(length)]
            if not is_mapped[own]:
                assert row[2:4] == (primaries[other][2:4] if is_mapped[other] else ["*", "0"])


def check_fragment(origins, fragments):
    """Checks that two lines of the TSV are the ends of one fragment."""
    assert [row[5:] for row in origins] == [["1"], ["2"]]
    left, right = sorted(origins, key=lambda row: row[3])
    assert (left[3], right[3]) == ("+", "-")
    assert abs(int(right[2]) - int(left[1]) + 1 - fragments["mean"]) <= 3 * fragments["sd"]


def check_origin(sample, read, row):
    """Checks a read against its line of the TSV, and returns it with its origin."""
    _, first, last, strand, errors = row[:5]
    start, end = int(first) - 1, int(last)
    assert len(read) == end - start and 0 <= start and end <= len(sample)
    origin = {"+": sample[start:end], "-": turned(sample[start:end])}[strand]
    differences = [f"{i + 1}:{a}>{b}" for i, (a, b) in enumerate(zip(origin, read)) if a != b]
    assert errors == (",".join(differences) or ".")
    return Read(read, start, end, is_backward=strand == "-")


def qualities_of(settings):
    score = round(-10 * math.log10(max(settings["error_rate"], 0.0001)))
    return chr(33 + score) * settings["length"]


def check_fastq(name, settings):
    """Returns {read's name: [bases]}, with one entry for a single read and two for a pair."""
    fastqs = [lines(pattern.format(name)) for pattern in fastq_files(settings)]
    reads = {f"{name}.{number + 1}": [] for number in range(len(fastqs[0]) // 4)}
    qualities = qualities_of(settings)
    for fastq in fastqs:
        assert len(fastq) == 4 * len(reads)
        for index, read_name in enumerate(reads):
            title, bases, *rest = fastq[4 * index:4 * index + 4]
            assert (title, len(bases), rest) == ("@" + read_name, len(qualities), ["+", qualities])
            reads[read_name].append(bases)
    return reads


def names_in_order(reads):
    """Every file has the same reads in the same order, and a pair has mate 1 first."""
    return [read_name for read_name, mates in reads.items() for _ in mates]


def check_tsv(name, sample, reads, fragments):
    """Returns the reads with their origins, as {read's name: [Read]}."""
    header, *origins = rows(f"answers/{name}.tsv", "#")
    assert header == ["read", "start", "end", "strand", "errors"] + (["mate"] if fragments else [])
    assert all(len(row) == len(header) for row in origins)
    assert [row[0] for row in origins] == names_in_order(reads)
    located, remaining = {}, iter(origins)
    for read_name, mates in reads.items():
        own = [next(remaining) for _ in mates]
        if fragments:
            check_fragment(own, fragments)
        located[read_name] = [check_origin(sample, bases, row) for bases, row in zip(mates, own)]
    return located


def check_sam(name, chromosome, reference, sources, reads, settings):
    assert lines(f"answers/{name}.sam")[1:3] == [
        f"@SQ\tSN:{chromosome}\tLN:{len(reference)}", f"@RG\tID:{name}\tSM:{name}"
    ]
    sam = rows(f"answers/{name}.sam", "@")
    alignments = [
        list(found) for _, found in itertools.groupby(sam, lambda row: (row[0], int(row[1]) & 128))
    ]
    assert [found[0][0] for found in alignments] == names_in_order(reads)
    qualities, remaining = qualities_of(settings), iter(alignments)
    for mates in reads.values():
        own = [next(remaining) for _ in mates]
        if "fragments" in settings:
            check_mate_columns(reference, own, settings["fragments"])
            own = [[without_mate(row) for row in found] for found in own]
        for (bases, start, end, is_backward), found in zip(mates, own):
            for row in found:
                assert row[6:9] + row[10:12] == ["*", "0", "0", qualities, f"RG:Z:{name}"]
            check_alignments(chromosome, reference, found, bases, sources[start:end], is_backward)


def check_depth(sample, reads, settings):
    # How many single reads, or how many pairs, have both a base and the next one in a read.
    depths = [0] * (len(sample) - 1)
    for mates in reads.values():
        for at in {at for read in mates for at in range(read.start, read.end - 1)}:
            depths[at] += 1
    assert min(depths) >= settings["depth"]
    if "fragments" not in settings:
        assert len(reads) * settings["length"] < 3 * settings["depth"] * len(sample)


def check_sample(chromosome, reference, described, settings):
    name = described["name"]
    sample = fasta(f"answers/{name}.fa", name)
    records, sources = check_vcf(chromosome, reference, sample, described)
    reads = check_tsv(name, sample, check_fastq(name, settings), settings.get("fragments"))
    check_sam(name, chromosome, reference, sources, reads, settings)
    check_depth(sample, reads, settings)
    return sample, records


def check_dataset(description):
    """Checks every file. Returns the reference, and each sample with its records."""
    samples, chromosome = description["samples"], description["reference"].get("name", "chr1")
    names = ["reference.fa", "answers/repeats.bed"] + [
        pattern.format(sample["name"])
        for sample in samples for pattern in fastq_files(description["reads"]) + ANSWER_FILES
    ]
    assert {path for path in OUT.rglob("*") if path.is_file()} == {OUT / name for name in names}
    reference = check_reference(description["reference"])
    return reference, [
        check_sample(chromosome, reference, sample, description["reads"]) for sample in samples
    ]


def check_refusal(result, name, refusal):
    assert result.returncode == 1 and not OUT.exists(), result
    assert f"sample {name}: " in result.stderr and refusal in result.stderr, result
    assert "warning" not in result.stderr, result


def random_change(rng, size):
    kind = rng.choice(["substitution", "insertion", "deletion", "inversion"])
    at = rng.randint(1, size)
    if kind == "substitution":
        return {"type": kind, "at": at, "base": rng.choice("ACGT")}
    if kind == "insertion":
        bases = rng.choice(["A", "T", "AT", "TA", "ATA", "GGCGGCGG"])
        return {"type": kind, "after": rng.randint(0, size), "bases": bases}
    return {"type": kind, "at": at, "length": rng.randint(1, min(5, size - at + 1))}


def describe(seed, reference, settings, changes, names=("s",), **sample_fields):
    """Describes a reference that has just these bases, and samples that differ only in name."""
    return {
        "seed": seed,
        "reference": {"length": len(reference), "repeats": [{"at": [1], "unit": reference}]},
        "reads": settings,
        "samples": [{"name": name, "changes": changes} | sample_fields for name in names],
    }


def audit(description, reference, changes_by_sample):
    """Runs a description whose reference and changes' bases are known, and returns how it went."""
    result = generate(description)
    for sample, changes in zip(description["samples"], changes_by_sample):
        refusal = expected_refusal(reference, changes, description["reads"])
        if refusal:
            check_refusal(result, sample["name"], refusal)
            return refusal
    assert result.returncode == 0 and result.stderr == "", result
    written, samples = check_dataset(description)
    assert written == reference
    for (sample, records), changes in zip(samples, changes_by_sample):
        assert sample == applied(reference, [as_splice(reference, change) for change in changes])
        assert records == sorted(expected_record(reference, change) for change in changes)
    return "made"


def repetitive_bases(rng):
    return "".join(rng.choice(["A", "T", "AT", "G", "CAG"]) * rng.randint(1, 4) for _ in range(8))


def audit_small(seed):
    """Tries a crowded reference that's full of repeats."""
    rng = random.Random(seed)
    reference = repetitive_bases(rng)
    changes = [random_change(rng, len(reference)) for _ in range(rng.randint(1, 4))]
    settings = {"length": rng.randint(2, 16), "depth": 2, "error_rate": rng.choice([0, 0.1, 1])}
    return audit(describe(seed, reference, settings, changes), reference, [changes])


def audit_paired(seed):
    """Tries pairs in a sample that's little longer than two fragments, and crowded with changes."""
    rng = random.Random(seed)
    length, sd = rng.randint(2, 8), rng.randint(0, 2)
    mean = length + 3 * sd + rng.randint(0, 2 * length)
    settings = {"length": length, "depth": rng.randint(1, 9), "error_rate": rng.choice([0, 0.1, 1])}
    settings["fragments"] = {"mean": mean, "sd": sd}
    size = 2 * (mean + 3 * sd) + rng.choice([2, 2, 10, 30])
    reference = "".join(rng.choices("ACGT", k=size))
    changes = [random_change(rng, size) for _ in range(rng.randint(1, 5))]
    return audit(describe(seed, reference, settings, changes), reference, [changes])


def written_files():
    return {path: path.read_bytes() for path in OUT.rglob("*") if path.is_file()}


def audit_scattered(seed):
    """Tries random substitutions among other changes, and then lists them by hand to compare."""
    rng = random.Random(seed)
    reference = repetitive_bases(rng)
    changes = [random_change(rng, len(reference)) for _ in range(rng.randint(0, 3))]
    free = set(range(len(reference))) - set(taken_up(reference, changes))
    count = rng.choice([len(free), len(free) + 1, rng.randint(0, len(free)), rng.randint(0, 3)])
    settings = {"length": rng.randint(2, 4), "depth": 2, "error_rate": 0.1}
    settings |= rng.choice([{}, {"fragments": {"mean": 5, "sd": 0}}])
    description = describe(seed, reference, settings, changes, random_substitutions=count)
    result = generate(description)
    refusal = expected_refusal(reference, changes, settings, count)
    if refusal:
        check_refusal(result, "s", refusal)
        return "no room" if refusal.startswith("room") else refusal
    assert result.returncode == 0, result

    scattered = written_files()
    drawn = [row for row in rows("answers/s.vcf", "#") if int(row[1]) - 1 in free]
    assert len(drawn) == count
    by_hand = changes + [{"type": "substitution", "at": int(row[1])} for row in drawn]
    known = changes + [{"type": "substitution", "at": int(row[1]), "base": row[4]} for row in drawn]
    rng.shuffle(by_hand)
    description["samples"] = [{"name": "s", "changes": by_hand}]
    assert audit(description, reference, [known]) == "made" and written_files() == scattered
    return "made"


def audit_warnings(seed):
    """Tries changes in repeats that are long enough to slide over by about 10 bases."""
    rng = random.Random(seed)
    reference = "".join(unit * rng.randint(5, 20) for unit in rng.sample(["A", "T", "AT", "G"], 4))
    changes = [random_change(rng, len(reference)) for _ in range(rng.randint(1, 4))]
    count, settings = rng.choice([0, 1, 1, 5]), {"length": 2, "depth": 1}
    result = generate(describe(seed, reference, settings, changes, random_substitutions=count))
    refusal = expected_refusal(reference, changes, settings, count)
    if refusal:
        check_refusal(result, "s", refusal)
        return "refused"
    warnings = expected_warnings(reference, changes) if count else []
    assert (result.returncode, result.stdout, result.stderr.splitlines()) == (0, "", warnings), result
    return len(warnings)


def audit_evenness():
    """Counts how often each position is drawn, over many samples that have the same changes."""
    reference = "GCAAAAATCGTCAGCTTTTG"
    changes = [
        {"type": "deletion", "at": 5, "length": 1},
        {"type": "inversion", "at": 11, "length": 3},
    ]
    names = [f"s{number}" for number in range(520)]
    settings = {"length": 19, "depth": 1}
    result = generate(describe(1, reference, settings, changes, names, random_substitutions=5))
    assert result.returncode == 0, result
    tallies = collections.Counter(
        int(row[1])
        for name in names for row in rows(f"answers/{name}.vcf", "#") if "substitution" in row[7]
    )

    # Each of the 13 free positions is due 200 times, with a standard deviation of 11.
    assert sorted(tallies) == [1, *range(6, 11), *range(14, 21)], tallies
    assert all(160 <= tally <= 240 for tally in tallies.values()), tallies


def random_reference(rng):
    """Describes 48 random bases, with repeats of up to 12 that are given in no order."""
    places = rng.sample([1, 13, 25, 37], 4)
    repeats = [
        {"at": at, "copies": rng.randint(1, 4)}
        | rng.choice([{"unit": rng.choice(["a", "CA", "ttG"])}, {"unit_length": rng.randint(1, 3)}])
        for at in (places[:2], places[2:3], places[3:])
    ]
    return {
        "name": rng.choice(["chr1", "plasmid_2.1"]),
        "length": 48,
        "gc_content": rng.choice([0, 0.5, 1]),
        "repeats": repeats[:rng.randint(0, 3)],
    }


def left_to_chance(rng, change):
    if change["type"] == "substitution":
        return {"type": "substitution", "at": change["at"]}
    if change["type"] == "insertion":
        return {"type": "insertion", "after": change["after"], "length": rng.choice([1, 1, 2, 9])}
    return change


def find_random_bases(seed, described, changes):
    """Returns the reference, and the changes with the bases that each gets in a sample by itself."""
    chosen = {
        f"alone{index}": change for index, change in enumerate(changes)
        if change["type"] in ("substitution", "insertion") and not {"base", "bases"} & set(change)
    }
    result = generate({
        "seed": seed,
        "reference": described,
        "reads": {"length": 48, "depth": 1},
        "samples": [{"name": name, "changes": [change]} for name, change in chosen.items()],
    })
    assert result.returncode == 0, result
    known = []
    for index, change in enumerate(changes):
        name = f"alone{index}"
        if name in chosen and change["type"] == "substitution":
            change = change | {"base": fasta(f"answers/{name}.fa", name)[change["at"] - 1]}
        elif name in chosen:
            bases = fasta(f"answers/{name}.fa", name)[change["after"]:][:change["length"]]
            assert set(bases) <= set({0: "AT", 0.5: "ACGT", 1: "CG"}[described["gc_content"]])
            change = change | {"bases": bases}
        known.append(change)
    return check_reference(described), known


def audit_family(seed):
    """Tries several samples that share some changes, with most of the bases left to chance."""
    rng = random.Random(seed)
    described = random_reference(rng)
    pool = [random_change(rng, described["length"]) for _ in range(6)]
    pool = [left_to_chance(rng, change) if rng.random() < 0.8 else change for change in pool]
    reference, known = find_random_bases(seed, described, pool)
    names = rng.sample(["mother", "Father", "child-1", "repeats", "read"], rng.randint(2, 4))
    picks = [rng.sample(range(len(pool)), rng.randint(0, 4)) for _ in names]
    description = {
        "seed": seed,
        "reference": described,
        "reads": {
            "length": rng.randint(2, 40),
            "depth": rng.randint(1, 3),
            "error_rate": rng.choice([0, 0.02, 0.3]),
        },
        "samples": [
            {"name": name, "changes": [pool[i] for i in pick]} for name, pick in zip(names, picks)
        ],
    }
    return audit(description, reference, [[known[i] for i in pick] for pick in picks])


def audit_large(**settings):
    """Tries a genome the size of a large virus's, with random bases in its changes."""
    kinds = [
        lambda at: {"type": "substitution", "at": at},
        lambda at: {"type": "insertion", "after": at, "length": 1 + at % 199},
        lambda at: {"type": "deletion", "at": at, "length": 1 + at % 199},
        lambda at: {"type": "inversion", "at": at, "length": 20 + at % 199},
    ]
    description = {
        "seed": -1,
        "reference": {"length": 200_000},
        "reads": {"length": 150, "depth": 5, "error_rate": 0.01} | settings,
        "samples": [{"name": "s", "changes": [kinds[i % 4](500 * i) for i in range(1, 400)]}],
    }
    result = generate(description)
    assert result.returncode == 0, result
    _, [(_, records)] = check_dataset(description)
    assert len(records) == 399


def outcomes_of(audit_seed, count):
    outcomes = collections.Counter()
    for seed in range(count):
        try:
            outcomes[audit_seed(seed)] += 1
        except AssertionError:
            print("failed with", pathlib.Path("in.json").read_text())
            raise
    return outcomes


small = outcomes_of(audit_small, 600)
assert small["made"] > 200 and small["overlaps"] > 100, small
families = outcomes_of(audit_family, 400)
assert families["made"] > 150 and families["overlaps"] > 50, families
paired = outcomes_of(audit_paired, 800)
assert paired["made"] > 300 and paired["twice the longest fragment"] > 10, paired
scattered = outcomes_of(audit_scattered, 400)
assert scattered["made"] > 150 and scattered["no room"] > 50, scattered
warned = outcomes_of(audit_warnings, 1000)
assert warned[0] > 100 and warned[1] > 30 and warned[2] > 0, warned
audit_evenness()
audit_large()
audit_large(fragments={"mean": 350, "sd": 50})
