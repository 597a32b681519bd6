#!/usr/bin/env python3
"""Stores a file whose offsets don't fit in 32 bits, and reads it through the built server. It takes
about a minute and 4.4 GB of disk, so the gate doesn't run it:

    stet build && PROGRAM=$PWD/tmp/main PORT=8099 slow/past_4_gib.py
"""
import hashlib
import json
import os
import sys
import tempfile
from array import array

sys.dont_write_bytecode = True
sys.path.insert(0, os.path.join(os.path.dirname(__file__), "..", "test"))
from real_size import AXES, CELL, COLUMNS, LEVEL, call, describe, digest, put_json, start

DEPTHS = 123
SIZE = 4 * LEVEL * DEPTHS
SURFACE = array("I", range(LEVEL)).tobytes()


def level(depth):
    """Each level is the surface, rotated by a cell for each meter, so no two are the same."""
    return SURFACE[4 * depth:] + SURFACE[:4 * depth]


def upload():
    """Returns the hash of the bytes that were sent."""
    axes = {
        **AXES,
        "time": {"values": ["2026-01-01T12:00:00Z"]},
        "depth": {"start": 0, "step": 1, "count": DEPTHS},
    }
    put_json("/datasets/sea", {"cell": CELL, "axes": axes})
    put_json("/datasets/sea/files/deep", {"cell": CELL, "order": list(AXES), "axes": axes})
    sent = hashlib.sha256()

    def levels():
        for chunk in map(level, range(DEPTHS)):
            sent.update(chunk)
            yield chunk

    path = "/datasets/sea/files/deep/data"
    reply = call("PUT", path, 200, levels(), {"content-length": str(SIZE)})
    assert json.load(reply) == {"name": "deep", "size": SIZE, "sha256": sent.hexdigest()}
    return sent.digest()


def check_deepest_bay():
    depth = DEPTHS - 1
    assert 4 * LEVEL * depth > 1 << 32
    bay = describe(f"depth={depth}&latitude=-80..-79&longitude=179..-179")
    cells = [y * COLUMNS + x % COLUMNS + depth for y in range(13) for x in range(-12, 13)]
    assert call("GET", bay["url"], 200).read() == array("I", cells).tobytes()


def check_whole_file(sha256):
    url = describe("")["url"]
    assert digest(call("GET", url, 200)) == sha256
    for first in [(1 << 32) - 501, SIZE - 1000]:
        depth, at = divmod(first, 4 * LEVEL)
        reply = call("GET", url, 206, headers={"range": f"bytes={first}-{first + 999}"})
        assert reply.headers["content-range"] == f"bytes {first}-{first + 999}/{SIZE}"
        assert reply.read() == level(depth)[at:at + 1000]


with tempfile.TemporaryDirectory() as folder:
    os.chdir(folder)
    server = start()
    try:
        check_whole_file(upload())
        check_deepest_bay()
    finally:
        server.kill()
        server.wait()
print("passed")
