#!/usr/bin/env python3
"""Runs README.md's example, and compares each answer with the one that's shown."""
import json
import os
import re
import shutil
import subprocess
import sys
import time
from datetime import date, datetime, timezone
from pathlib import Path

from service import ADMIN, running

if not (shutil.which("curl") and shutil.which("jq")):
    Path(os.environ["SKIP_FILE"]).write_text("The example needs curl and jq.")
    sys.exit()

readme = (Path(__file__).resolve().parent.parent / "README.md").read_text()
shown_on = date.fromisoformat(re.search(r"a run on ([\d-]+)\.", readme)[1])


def blocks(language):
    return "".join(re.findall(rf"^```{language}\n(.*?)^```", readme, re.M | re.S))


def answers(text, today):
    """Each line is JSON. Its dates are replaced by how far they are from today."""
    counted = re.sub(r"\d{4}-\d\d-\d\d", lambda day: str(date.fromisoformat(day[0]) - today), text)
    return [json.loads(line) for line in counted.splitlines()]


with running():
    # The example has to start and end on one day.
    while (now := datetime.now(timezone.utc)).strftime("%H:%M") == "23:59":
        time.sleep(1)
    printed = subprocess.run(["sh", "-ec", blocks("sh")], env=dict(os.environ, ADMIN_TOKEN=ADMIN),
                             stdout=subprocess.PIPE, text=True, check=True).stdout

assert printed and answers(printed, now.date()) == answers(blocks("text"), shown_on), printed
