#!/usr/bin/env python3
"""Gives the built program a target whose catalog is too long for a scene file.

    slow/huge_catalog.py tmp/main

It needs 4 GiB of disk and about 20 GB of memory, so it isn't in test/.
"""
import os
import subprocess
import sys
import tempfile

room = os.path.join(os.path.dirname(__file__), "../examples/room.scene")
with tempfile.TemporaryDirectory() as folder:
    target, out = os.path.join(folder, "target"), os.path.join(folder, "out")
    with open(target, "w") as file:
        file.write("pointer 8 order little struct A { ")
        file.writelines("x" * 2**20 for _ in range(4096))
        file.write(": u8 }")

    run = subprocess.run([sys.argv[1], "convert", room, "--to", target, "-o", out], capture_output=True)
    assert run.returncode == 2, run
    assert run.stderr.endswith(b"the catalog is too long for a scene file\n"), run
    assert not os.path.exists(out)
