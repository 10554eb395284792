#!/usr/bin/env python3
"""The design that README.md begins with prints the list that it shows."""
import os
import pathlib
import re
import subprocess
import textwrap

page = (pathlib.Path(__file__).parent.parent / "README.md").read_text()
blocks = re.findall(r"^    .*\n(?:\n?    .*\n)*", page, re.M)
design, commands, listing = map(textwrap.dedent, blocks[:3])
arguments = commands.splitlines()[-1].split()[1:]
pathlib.Path(arguments[0]).write_text(design)
assert subprocess.check_output([os.environ["PROGRAM"], *arguments], text=True) == listing
assert pathlib.Path(arguments[1]).read_text().startswith("<svg")
