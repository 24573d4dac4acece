#!/usr/bin/env python3
"""README.md's example gives the answers that it shows."""
import os
import re
import subprocess
from pathlib import Path

from service import PORTS, TOKEN, running, skip_without

README = Path(__file__).resolve().parent.parent / "README.md"


def check():
    [example] = re.findall(r"```sh\n(api\(\).*?)```", README.read_text("utf-8"), re.DOTALL)
    shown = re.findall(r"^#> (.*)", example, re.MULTILINE)
    env = {**os.environ, "ADMIN_TOKEN": TOKEN}
    answers = subprocess.check_output(["sh", "-ec", example], env=env, encoding="utf-8").splitlines()

    assert len(answers) == len(shown), answers
    for answer, line in zip(answers, shown):
        pattern = ".*".join(re.escape(part) for part in line.split("…"))
        assert re.fullmatch(pattern, answer.strip()), (line, answer)


skip_without("curl")

with running(PORTS[:1]):
    check()
