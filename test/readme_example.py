#!/usr/bin/env python3
# Runs README.md's example as it's written, on a new database and then on the one that it has used.
import os
import pathlib
import subprocess

from rigs import ADMIN, start

readme = (pathlib.Path(__file__).resolve().parent.parent / "README.md").read_text()
example = readme.split("```sh\n")[1].split("```")[0]

server = start()
try:
    for _ in range(2):
        run = subprocess.run(["bash", "-c", example], env={**os.environ, "ADMIN_TOKEN": ADMIN},
                             capture_output=True, text=True, timeout=120)
        print(run.stdout)
        assert (run.returncode, run.stderr) == (0, "") and '"error"' not in run.stdout, run
        assert [line for line in run.stdout.splitlines() if line.isalpha()] == ["blocked", "ready", "approved"]
        assert "'delay_voice_ms': 85" in run.stdout
finally:
    server.kill()
