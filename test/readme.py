#!/usr/bin/env python3
# Runs README.md's examples with the built program, $PROGRAM, and compares what they print.
import os
import re
import shutil
import subprocess
import sys
from pathlib import Path

project = Path(__file__).resolve().parent.parent
shutil.copytree(project / "sample", "sample")
os.mkdir("out")
os.symlink(os.environ["PROGRAM"], "out/annual-pay")

# A block is either a script that makes files, or a command after "$ " and then its output.
blocks = re.findall(r"^```(\w*)\n(.*?)^```$", (project / "README.md").read_text("utf-8"), re.M | re.S)
if not blocks:
    sys.exit("README.md has no examples")

for language, text in blocks:
    if language == "sh":
        subprocess.run(["sh", "-ec", text], check=True)
        continue

    command, shown = text.removeprefix("$ ").split("\n", 1)
    printed = subprocess.check_output(command, shell=True, text=True)
    if printed != shown:
        sys.exit(f"README.md shows something else for {command}, which prints:\n{printed}")
