"""Runs the built program for the scripts beside this file. It has no #!, so it isn't one of them."""
import os
import subprocess


def command(description, out):
    return [os.environ["PROGRAM"], description, out]


def run(description, out):
    return subprocess.run(command(description, out), capture_output=True, text=True)
