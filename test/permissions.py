#!/usr/bin/env python3
"""Writes into empty folders on a real disk, and checks that who may use them doesn't change."""
import collections
import itertools
import os
import pathlib
import stat
import struct
import sys
import tempfile

from program import run

HOME = pathlib.Path.cwd()
DESCRIPTION = HOME / "in.json"
ACCESS, DEFAULT = "system.posix_acl_access", "system.posix_acl_default"
STRANGER = 1234


def access_list(stranger, group=0):
    """Encodes user::rwx, user:1234:`stranger`, group::`group`, mask::rwx, other::--- for Linux."""
    entries = [(1, 7, -1), (2, stranger, STRANGER), (4, group, -1), (16, 7, -1), (32, 0, -1)]
    return struct.pack("<I", 2) + b"".join(struct.pack("<HHi", *entry) for entry in entries)


def permissions(folder):
    status = folder.stat()
    lists = {name: os.getxattr(folder, name) for name in os.listxattr(folder) if "acl" in name}
    return status.st_mode, status.st_uid, status.st_gid, lists


def check(out, advice="so name a new folder inside it"):
    """Returns whether the dataset was written. Either way, `out` must keep its permissions."""
    before, inode, beside = permissions(out), out.stat().st_ino, set(out.parent.iterdir())
    result = run(DESCRIPTION, out)
    assert permissions(out) == before, (before, permissions(out), result)
    assert set(out.parent.iterdir()) <= beside, result
    if result.returncode == 0:
        assert (out / "answers/s.sam").exists() and result.stderr == "", result
        return True

    assert result.returncode == 3 and out.stat().st_ino == inode and not any(out.iterdir()), result
    assert result.stderr.endswith(f", {advice}\n"), result
    assert run(DESCRIPTION, out / "new").returncode == 0 and permissions(out) == before
    return False


def remove_access_lists(folder):
    for name in permissions(folder)[3]:
        os.removexattr(folder, name)


def share_with_group(folder):
    os.chown(folder, -1, STRANGER)
    folder.chmod(0o2775)


# What a new folder inherits from the one that it's made in.
HOLDERS = {
    "plain": lambda folder: None,
    "sticky": lambda folder: folder.chmod(0o1777),
    "another group": lambda folder: os.chown(folder, -1, STRANGER),
    "setgid": share_with_group,
    "default list": lambda folder: os.setxattr(folder, DEFAULT, access_list(7, group=5)),
}

# What's done to OUT after it's made.
EDITS = {
    "nothing": lambda out: None,
    "another group": lambda out: os.chown(out, -1, STRANGER),
    "another owner": lambda out: os.chown(out, STRANGER, -1),
    "my group": lambda out: os.chown(out, -1, os.getegid()),
    "access list": lambda out: os.setxattr(out, ACCESS, access_list(7)),
    "reader's access list": lambda out: os.setxattr(out, ACCESS, access_list(5, group=5)),
    "default list": lambda out: os.setxattr(out, DEFAULT, access_list(7)),
    "no lists": remove_access_lists,
} | {
    f"mode {mode:o}": lambda out, mode=mode: out.chmod(mode)
    for mode in [0o555, 0o700, 0o750, 0o755, 0o775, 0o1755, 0o1777, 0o2755, 0o2770, 0o4755]
}


def check_case(umask, holder, leftover, mode, edit):
    os.umask(umask)
    parent = pathlib.Path(tempfile.mkdtemp(dir=HOME))
    HOLDERS[holder](parent)

    # The dataset is built inside a leftover that has to stay, and so inherits from that.
    stage = parent / ".partial-tree-of-out"
    if leftover:
        stage.mkdir()
        (stage / "notes.txt").write_text("keep me")
        HOLDERS[leftover](stage)

    out = parent / "out"
    out.mkdir(mode)
    EDITS[edit](out)
    if leftover and (stage.stat().st_mode ^ parent.stat().st_mode) & stat.S_ISGID:
        assert not check(out, advice="remove it and try again")
        return False

    is_written = check(out)
    assert is_written or edit != "nothing" or leftover not in (None, "plain")
    return is_written


DESCRIPTION.write_text('{"seed": 1, "reference": {"length": 200}, "samples": [{"name": "s"}]}')
try:
    os.setxattr(tempfile.mkdtemp(dir=HOME), ACCESS, access_list(7))
    os.chown(tempfile.mkdtemp(dir=HOME), STRANGER, STRANGER)
except (AttributeError, OSError):
    pathlib.Path(os.environ["SKIP_FILE"]).write_text("it needs root, and Linux's access lists")
    sys.exit()

UMASKS = [0o022, 0o002, 0o077]
MKDIR, MKTEMP = 0o777, 0o700
outcomes = collections.Counter()
for case in itertools.chain(
    itertools.product(UMASKS, HOLDERS, [None], [MKDIR], EDITS),
    itertools.product(UMASKS, HOLDERS, [None, *HOLDERS], [MKDIR, MKTEMP], ["nothing"]),
):
    try:
        outcomes[check_case(*case)] += 1
    except AssertionError:
        print("failed with", case)
        raise
assert outcomes[True] > 100 and outcomes[False] > 100, outcomes

# The hidden folder's name has room for 238 bytes of OUT's.
for name, is_accepted in [("a" * 238, True), ("a" * 239, False), (os.fsdecode(b"\xff"), True)]:
    (HOME / name).mkdir()
    assert check(HOME / name) == is_accepted
