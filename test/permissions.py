#!/usr/bin/env python3
"""Writes into empty folders on a real disk, and checks that who may use them doesn't change."""
import os
import pathlib
import struct
import subprocess
import sys
import tempfile

HOME = pathlib.Path.cwd()
DESCRIPTION = HOME / "in.json"
ACCESS, DEFAULT = "system.posix_acl_access", "system.posix_acl_default"
STRANGER = 1234


def access_list(stranger, group=0):
    """Encodes user::rwx, user:1234:`stranger`, group::`group`, mask::rwx, other::--- for Linux."""
    entries = [(1, 7, -1), (2, stranger, STRANGER), (4, group, -1), (16, 7, -1), (32, 0, -1)]
    return struct.pack("<I", 2) + b"".join(struct.pack("<HHi", *entry) for entry in entries)


def permissions(folder):
    stat = folder.stat()
    lists = {name: os.getxattr(folder, name) for name in os.listxattr(folder) if "acl" in name}
    return stat.st_mode, stat.st_uid, stat.st_gid, lists


def run(out):
    return subprocess.run([os.environ["PROGRAM"], DESCRIPTION, out], capture_output=True, text=True)


def check(out):
    """Returns whether the dataset was written. Either way, `out` must keep its permissions."""
    before, inode, beside = permissions(out), out.stat().st_ino, set(out.parent.iterdir())
    result = run(out)
    assert permissions(out) == before, (before, permissions(out), result)
    assert set(out.parent.iterdir()) <= beside, result
    if result.returncode == 0:
        assert (out / "answers/s.sam").exists() and result.stderr == "", result
        return True

    assert result.returncode == 3 and out.stat().st_ino == inode and not any(out.iterdir()), result
    assert result.stderr.endswith(", so name a new folder inside it\n"), result
    assert run(out / "new").returncode == 0 and permissions(out) == before
    return False


def new_out():
    out = pathlib.Path(tempfile.mkdtemp(dir=HOME)) / "out"
    out.mkdir()
    return out


os.umask(0o022)
DESCRIPTION.write_text('{"seed": 1, "reference": {"length": 200}, "samples": [{"name": "s"}]}')
try:
    os.setxattr(new_out(), ACCESS, access_list(7))
    os.chown(new_out(), STRANGER, STRANGER)
except (AttributeError, OSError):
    pathlib.Path(os.environ["SKIP_FILE"]).write_text("it needs root, and Linux's access lists")
    sys.exit()

for prepare in [
    lambda out: out.chmod(0o775),
    lambda out: out.chmod(0o2770),
    lambda out: os.chown(out, -1, STRANGER),
    lambda out: os.setxattr(out, ACCESS, access_list(7)),
]:
    out = new_out()
    prepare(out)
    check(out)
