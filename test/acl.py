#!/usr/bin/env python3
"""Runs the built program in folders that have POSIX ACLs, which the simulated disk can't hold."""

import errno
import itertools
import os
import shutil
import struct
import subprocess
import sys
from pathlib import Path

# An ACL as Linux stores it: rwx for the owner and group 4242, and r-x for the folder's own group.
ENTRIES = [(1, 7, -1), (4, 5, -1), (8, 7, 4242), (16, 7, -1), (32, 0, -1)]
ACL = struct.pack("<I", 2) + b"".join(struct.pack("<HHi", *entry) for entry in ENTRIES)

COMMANDS = [
    "init", "rate sand 5", "quantity area 5", "quote lime birch 5", "withdraw lime acme", "pull acme",
    "import new.csv", "prices", "open floors", "open walls", "look walls rate sand",
    "line walls trim --price 5", "remove walls base", "forget walls cheapest lime", "show walls",
    "submit walls", "refresh walls", "discard walls", "drop walls", "markup tax --add 5", "unmark fee",
    "summary", "bid", "seal 2",
]


def add_acl(folder, kind):
    """`kind` is "access" for the folder's own ACL, or "default" for the one that new files get."""
    os.setxattr(folder, f"system.posix_acl_{kind}", ACL)


def bidday(folder, command):
    arguments = [os.environ["PROGRAM"], "--job", folder, *command.split()]
    run = subprocess.run(arguments, text=True, capture_output=True)
    return run.returncode, run.stdout, run.stderr


def files_in(folder):
    return {file.name: file.read_bytes() for file in Path(folder).iterdir()}


def access_to(file):
    """The ACL has the rights of the file's own group, and the mode has a mask over those."""
    acl = [os.getxattr(file, name) for name in os.listxattr(file) if name == "system.posix_acl_access"]
    return os.stat(file).st_mode, acl


def run_on_copy(files, command, acls):
    """Returns what the command prints, and the files that it leaves."""
    shutil.rmtree("job", ignore_errors=True)
    os.mkdir("job")
    for kind in acls:
        add_acl("job", kind)
    for name, contents in files.items():
        Path("job", name).write_bytes(contents)

    before = {name: access_to(f"job/{name}") for name in files}
    outcome = bidday("job", command)

    # A file keeps who may use it, and a new one is like any other that's made under a default ACL.
    after = files_in("job")
    Path("job/other").touch()
    for name in after:
        if name in before or "default" in acls:
            assert access_to(f"job/{name}") == before.get(name, access_to("job/other")), (command, acls, name)
    return outcome, after


def is_refusal(outcome):
    exit_code, printed, complaint = outcome
    return exit_code == 3 and printed == "" and "default ACL" in complaint and "setfacl -d" in complaint


os.mkdir("school")
os.chmod("school", 0o2750)
try:
    add_acl("school", "access")
except OSError as error:
    if error.errno != errno.EOPNOTSUPP:
        raise
    Path(os.environ["SKIP_FILE"]).write_text("this disk has no POSIX ACLs")
    sys.exit()

outcome = bidday("school", "init")
assert is_refusal(outcome) and files_in("school") == {}, outcome
add_acl("school", "default")
assert bidday("school", "init") == (0, "Started a job.\n", "")

Path("new.csv").write_text("kind,name,value,supplier,lead\nrate,sand,5,,\n")
for command in ["quote lime acme 1", "markup fee --add 1", "open walls", "line walls base --price 1",
                "look walls cheapest lime", "submit walls"]:
    assert bidday("school", command)[0] == 0, command
whole = files_in("school")

# Whichever files the job lacks, a command does what it would in a plain folder, unless that's to add
# a file that would get no ACL. `init` is refused even where there's a job already.
for lacking, command in itertools.product([[], *([name] for name in whole), list(whole)], COMMANDS):
    files = {name: contents for name, contents in whole.items() if name not in lacking}
    plain = run_on_copy(files, command, [])
    for acls in [["default"], ["access", "default"]]:
        assert run_on_copy(files, command, acls) == plain, (lacking, command, acls)

    outcome, after = run_on_copy(files, command, ["access"])
    if command == "init" or plain[1].keys() != files.keys():
        assert is_refusal(outcome) and after == files, (lacking, command, outcome)
    else:
        assert (outcome, after) == plain, (lacking, command, outcome)
