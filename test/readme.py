#!/usr/bin/env python3
"""Runs the examples in README.md. Each has to succeed, and to print any output that's shown."""
import re
import subprocess
from pathlib import Path

PROJECT = Path(__file__).resolve().parent.parent


def run(command):
    print(command, flush=True)
    command = command.replace("tmp/exit-costs", '"$PROGRAM"')
    result = subprocess.run(command, shell=True, cwd=PROJECT, capture_output=True, encoding="utf-8")
    assert (result.returncode, result.stderr) == (0, ""), result
    return result.stdout


readme = (PROJECT / "README.md").read_text(encoding="utf-8")
with_output = re.findall(r"```console\n\$ (.*?)\n(.*?)```", readme, re.DOTALL)
without_output = re.findall(r"```sh\n(.*?)```", readme, re.DOTALL)
assert with_output and without_output

for command, shown in with_output:
    output = run(command)
    assert output == shown, output

for command in "".join(without_output).splitlines():
    run(command)
