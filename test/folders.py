#!/usr/bin/env python3
"""Names the output folder in many ways, from many places, and looks at what the caller then sees."""
import itertools
import os
import pathlib
import tempfile

from program import run


def contents(folder):
    return {
        str(path.relative_to(folder)): path.is_file() and path.read_bytes()
        for path in folder.rglob("*")
    }


def check(state, place, spelling, is_absolute):
    """Asks for the folder parent/out, while standing in `place`."""
    top = pathlib.Path(tempfile.mkdtemp(dir=HOME))
    out = top / "parent/out"
    (top / "parent").mkdir()
    (top / "elsewhere").mkdir()
    (top / "to-parent").symlink_to("parent")
    (top / "to-out").symlink_to("parent/out")
    (top / "linked.json").symlink_to(DESCRIPTION)
    if state != "missing":
        out.mkdir()
    if state == "full":
        (out / "reference.fa").write_text("mine")
    if not (top / place).exists():
        return

    os.chdir(top / place)
    prefix = top if is_absolute else os.path.relpath(top)
    path = f"{prefix}/{spelling}"
    before = contents(top)
    result = run(f"{prefix}/linked.json", path)

    # Whatever happens, the caller still has a folder to stand in.
    assert os.path.samefile(".", top / place), result
    if state != "full" and place != "parent/out" and spelling in PLAIN_SPELLINGS:
        assert result.returncode == 0 and contents(pathlib.Path(path)) == DATASET, result
    else:
        assert result.returncode == 3 and contents(top) == before, result


# These end in the folder's own name.
PLAIN_SPELLINGS = ["parent/out", "parent/out/", "to-parent/out", "elsewhere/../parent/out"]
OTHER_SPELLINGS = ["parent/out/.", "to-out", "to-out/"]

HOME = pathlib.Path.cwd()
DESCRIPTION = HOME / "in.json"
DESCRIPTION.write_text('{"seed": 1, "reference": {"length": 200}, "samples": [{"name": "s"}]}')
assert run(DESCRIPTION, "expected").returncode == 0
DATASET = contents(HOME / "expected")

for case in itertools.product(
    ["missing", "empty", "full"],
    [".", "parent", "parent/out", "elsewhere"],
    PLAIN_SPELLINGS + OTHER_SPELLINGS,
    [False, True],
):
    check(*case)

# Neither an earlier dataset nor the description itself is overwritten.
os.chdir(HOME)
(HOME / "expected/reference.fa").write_text("mine")
for out, mine in [("expected", HOME / "expected/reference.fa"), ("in.json", DESCRIPTION)]:
    before = mine.read_text()
    assert run("in.json", out).returncode == 3 and mine.read_text() == before, out

# The dataset would take this folder's place, and leave the caller in one that's gone.
os.chdir(tempfile.mkdtemp(dir=HOME))
for out in [os.getcwd(), "."]:
    result = run(DESCRIPTION, out)
    message = f"can't create {out}: it's the working folder, so name a new one inside it"
    assert (result.returncode, result.stderr) == (3, f"seqfixture: {message}\n"), result
