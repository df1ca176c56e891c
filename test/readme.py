#!/usr/bin/env python3
# Runs README.md's examples with the built program, $PROGRAM. Each indented block there has to be a
# command, a part of what the last command printed, or a part of one of the examples' input files.
import os
import pathlib
import re
import subprocess
import textwrap

TOP = pathlib.Path(__file__).resolve().parent.parent


def has_lines(text, block):
    return f"\n{block}" in f"\n{text}"


inputs = [path.read_text("utf-8") for path in (TOP / "example").iterdir() if path.name != "advice.txt"]
inputs += [textwrap.dedent(text[2:-2]) for text in inputs if text.startswith("{")]  # A plan's fields.
readme = (TOP / "README.md").read_text("utf-8")
output, runs = "", 0
for indented in re.findall(r"(?<=\n\n)    .*\n(?:\n?    .*\n)*", readme):
    block = textwrap.dedent(indented)
    if command := re.search(r"^tmp/aurora (.*)", block, re.MULTILINE):
        arguments = [os.environ["PROGRAM"], *command[1].split()]
        output = subprocess.run(arguments, cwd=TOP, check=True, capture_output=True).stdout.decode()
        runs += 1
    else:
        assert any(has_lines(text, block) for text in [output, *inputs]), f"this isn't so:\n{block}"

assert runs == readme.count("    tmp/aurora ") > 0
