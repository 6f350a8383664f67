#!/usr/bin/env python3
"""Stops runs by Ctrl-C, and checks what README.md says becomes of the folder that each leaves."""
import os
import pathlib
import signal
import subprocess
import tempfile
import time

import program

HOME = pathlib.Path.cwd()
LEFTOVER = pathlib.Path(".partial-tree-of-out")
(HOME / "small.json").write_text('{"seed": 1, "reference": {"length": 200}}')
(HOME / "slow.json").write_text(
    '{"seed": 1, "reference": {"length": 200000}, "reads": {"depth": 3000}, "samples": [{"name": "s"}]}'
)


def stop_a_run(then):
    """Moves to a new folder, stops a run there, and then runs a shell command."""
    os.chdir(tempfile.mkdtemp(dir=HOME))
    process = subprocess.Popen(
        program.command(HOME / "slow.json", "out"),
        preexec_fn=lambda: signal.signal(signal.SIGINT, signal.SIG_DFL),
    )
    while process.poll() is None and not any(LEFTOVER.glob("*/answers/s.vcf")):
        time.sleep(0.01)
    process.send_signal(signal.SIGINT)
    assert process.wait() == -signal.SIGINT and os.listdir() == [LEFTOVER.name]
    subprocess.run(then, shell=True, check=True)


def next_run(out="out"):
    """Returns the exit code and the standard error of a run that isn't stopped."""
    result = program.run(HOME / "small.json", out)
    assert pathlib.Path(out, "reference.fa").exists() == (result.returncode == 0), result
    return result.returncode, result.stderr


def left_files():
    """Returns the leftover's mode and its files, apart from the empty lock, which may go."""
    paths = [path for path in LEFTOVER.rglob("*") if path.is_file() and "lock" not in path.name]
    return LEFTOVER.stat().st_mode, {path: path.read_bytes() for path in paths}


os.umask(0o022)

# Only a run into the same OUT removes it.
stop_a_run("true")
assert next_run("other") == (0, "") and LEFTOVER.exists()
assert next_run() == (0, "") and not LEFTOVER.exists()

# It stays once it's been shared or copied, whether OUT is then new or empty.
for command in ["chmod -R g+rX .", f"mv {LEFTOVER} old && cp -a old {LEFTOVER}"]:
    for making in ["true", "mkdir out"]:
        stop_a_run(f"{command} && {making}")
        before = left_files()
        assert next_run() == (0, "") and left_files() == before, command

# What I put directly in it stays too.
stop_a_run(f"echo mine > {LEFTOVER}/notes.txt && mkdir out")
assert next_run() == (0, "") and (LEFTOVER / "notes.txt").read_text() == "mine\n"

# One that's in the way stops a run until I remove it.
obstacles = {"chmod -R g+rX . && chmod g+s .": "remove it and try again"}
if os.geteuid() == 0:
    obstacles[f"chown -R 1234 {LEFTOVER}"] = "it's busy"
for command, message in obstacles.items():
    stop_a_run(command)
    before = left_files()
    exit_code, stderr = next_run()
    assert exit_code == 3 and message in stderr and left_files() == before, (command, stderr)
    subprocess.run(["rm", "-rf", LEFTOVER], check=True)
    assert next_run() == (0, "")
