#!/usr/bin/env python3
"""Without a long enough ADMIN_TOKEN, the program stops before it has touched the database."""
import os
import subprocess

from harness import sql

others = {name: value for name, value in os.environ.items() if name != "ADMIN_TOKEN"}
for settings in [others, {**others, "ADMIN_TOKEN": "x" * 15}]:
    ended = subprocess.run([os.environ["PROGRAM"]], env=settings, capture_output=True, text=True, timeout=60)
    assert ended.returncode == 2 and "ADMIN_TOKEN" in ended.stderr, ended
    assert sql("select count(*) from pg_stat_user_tables") == "0"
