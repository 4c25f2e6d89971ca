#!/usr/bin/env python3
"""Runs the built program in folders that have POSIX ACLs, which the simulated disk can't hold."""

import errno
import os
import struct
import subprocess
import sys
from pathlib import Path

# An ACL as Linux stores it: rwx for the owner and group 4242, and r-x for the folder's own group.
ENTRIES = [(1, 7, -1), (4, 5, -1), (8, 7, 4242), (16, 7, -1), (32, 0, -1)]
ACL = struct.pack("<I", 2) + b"".join(struct.pack("<HHi", *entry) for entry in ENTRIES)


def add_acl(folder, kind):
    """`kind` is "access" for the folder's own ACL, or "default" for the one that new files get."""
    os.setxattr(folder, f"system.posix_acl_{kind}", ACL)


def bidday(folder, command):
    arguments = [os.environ["PROGRAM"], "--job", folder, *command.split()]
    run = subprocess.run(arguments, text=True, capture_output=True)
    return run.returncode, run.stdout, run.stderr


def files_in(folder):
    return {file.name: file.read_bytes() for file in Path(folder).iterdir()}


def is_refusal(outcome):
    exit_code, printed, complaint = outcome
    return exit_code == 3 and printed == "" and "default ACL" in complaint and "setfacl -d" in complaint


os.mkdir("school")
os.chmod("school", 0o2750)
try:
    add_acl("school", "access")
except OSError as error:
    if error.errno != errno.EOPNOTSUPP:
        raise
    Path(os.environ["SKIP_FILE"]).write_text("this disk has no POSIX ACLs")
    sys.exit()

outcome = bidday("school", "init")
assert is_refusal(outcome) and files_in("school") == {}, outcome
add_acl("school", "default")
assert bidday("school", "init") == (0, "Started a job.\n", "")
