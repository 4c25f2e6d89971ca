#!/usr/bin/env python3
"""Runs the examples in README.md, in order and in one shell, and checks the output that's shown."""

import re
import subprocess
from pathlib import Path

BLOCK_END = "end of block\n"

readme = (Path(__file__).parent.parent / "README.md").read_text()
examples = re.findall(r"```sh\n(.*?)```\n(?:```text\n(.*?)```)?", readme, re.DOTALL)
assert examples and sum(shown != "" for _, shown in examples) == readme.count("```text")

script = 'bidday() { "$PROGRAM" "$@"; }\n'
script += "".join(f"{commands}echo {BLOCK_END}" for commands, _ in examples)
run = subprocess.run(["sh", "-c", script], text=True, capture_output=True)
assert run.stderr == "", run.stderr

outputs = run.stdout.split(BLOCK_END)[:-1]
assert len(outputs) == len(examples), run.stdout
for (commands, shown), printed in zip(examples, outputs):
    assert printed.endswith(shown), (commands, printed)
