"""Builds the C code in README.md, and checks that it and the example print what's shown there.

Usage: readme_tests.py FOLDER, where the library and the example have been built.
"""
import re
import subprocess
import sys
from pathlib import Path

FOLDER = Path(sys.argv[1]).resolve()
README = Path("README.md").read_text(encoding="utf-8")


def block(heading, language):
    section = README.split(f"\n## {heading}\n")[1].split("\n## ")[0]
    return re.search(f"```{language}\n(.*?)```", section, re.DOTALL)[1]


def printed_by(command):
    return subprocess.check_output(command, cwd=FOLDER, text=True)


def run(program):
    (FOLDER / "call.c").write_text(program, encoding="utf-8")
    printed_by("cc -Wall -Wextra -Werror call.c clap_rt.c libclap.a -pthread -lm -o call".split())
    return printed_by(["./call"])


assert block("Try it", "text") in printed_by(["./theater"])

program = block("Call it", "c")
assert run(program) == block("Call it", "text")

# Each of the other pieces of code takes the place of what its pattern matches in that program.
for heading, place in [
    ("Play a recording", r"(?=  clap_drop_Study)"),
    ("Give the air's temperature", r"  clap_StudyOrProblem made.*\n.*\n"),
    ("If a comparison is refused for its pitch", r"(?=  clap_IntOrProblem ran)"),
]:
    before, after = re.split(place, program)
    printed = run(before + block(heading, "c") + after)
    assert block(heading, "text") in printed, (heading, printed)

print("README.md's tests passed.")
