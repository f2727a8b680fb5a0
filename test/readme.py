#!/usr/bin/env python3
# Runs each command that README.md shows through $PROGRAM, and looks for the lines that it quotes.
import os
import re
import subprocess
import textwrap

project = os.path.join(os.path.dirname(os.path.abspath(__file__)), "..")
with open(os.path.join(project, "README.md")) as file:
    readme = file.read()

examples = re.findall(r"^    tmp/main (.*)\n\nThat prints .*\n\n((?:    .*\n)+)", readme, re.MULTILINE)
assert len(examples) == readme.count("    tmp/main ") == 2

program = os.path.abspath(os.environ["PROGRAM"])
for arguments, quoted in examples:
    printed = subprocess.check_output([program] + arguments.split(), cwd=project, text=True)
    assert textwrap.dedent(quoted) in printed, printed
