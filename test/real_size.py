#!/usr/bin/env python3
"""Runs the built server on a grid of 1/12 degree, for what a simulation can't show: real sockets
and files, how much is read, and memory. DEPTHS makes the two files larger, by 35 MB for each."""
import hashlib
import http.client
import json
import os
import subprocess
import sys
import time
from array import array

TOKEN = "a-token-for-this-script"
PORT = int(os.environ["PORT"])
DEPTHS, ROWS, COLUMNS = int(os.environ.get("DEPTHS", 3)), 2041, 4320
LEVEL = ROWS * COLUMNS
FILL = 0xFFFFFFFF
CELL = {"size": 4, "format": f"uint32 {sys.byteorder}-endian", "fill": "ffffffff"}
AXES = {
    "time": {"start": "2026-01-01T12:00:00Z", "step": 86400, "count": 3},
    "depth": {"start": 0, "step": 10, "count": DEPTHS},
    "latitude": {"start": -80, "step": 1 / 12, "count": ROWS},
    "longitude": {"start": -180, "step": 1 / 12, "count": COLUMNS},
}


def start():
    environment = {**os.environ, "STAFF_TOKENS": f"ann:{TOKEN}"}
    server = subprocess.Popen([os.environ["PROGRAM"]], env=environment, stdout=subprocess.PIPE)
    assert server.stdout.readline(), "the server didn't start"
    return server


def call(method, path, status, body=None, headers={}):
    connection = http.client.HTTPConnection("127.0.0.1", PORT, timeout=300)
    connection.request(method, path, body, {"authorization": f"Bearer {TOKEN}", **headers})
    reply = connection.getresponse()
    assert reply.status == status, (method, path, reply.status, reply.read(300))
    return reply


def put_json(path, value, status=201):
    return call("PUT", path, status, json.dumps(value), {"content-type": "application/json"})


def describe(query, dataset="sea"):
    return json.load(call("GET", f"/datasets/{dataset}/slice?{query}", 200))


def upload(name, day, order, **axes):
    """Each cell holds its own number in the file, so a wrong offset can't go unnoticed."""
    path = f"/datasets/sea/files/{name}"
    days = {"values": [f"2026-01-0{day}T12:00:00Z"]}
    put_json(path, {"cell": CELL, "order": order, "axes": {**AXES, "time": days, **axes}})
    levels = (array("I", range(i * LEVEL, (i + 1) * LEVEL)).tobytes() for i in range(DEPTHS))
    call("PUT", f"{path}/data", 200, levels, {"content-length": str(4 * LEVEL * DEPTHS)})


def upload_two_days():
    put_json("/datasets/sea", {"cell": CELL, "axes": AXES})
    upload(
        "by-rows", 1, ["time", "depth", "latitude", "longitude"],
        latitude={"start": 90, "step": -1 / 12, "count": ROWS},
        longitude={"start": 0, "step": 1 / 12, "count": COLUMNS},
    )
    upload("by-columns", 2, ["time", "depth", "longitude", "latitude"])


def expected_cell(moment, depth, latitude, longitude):
    level = round(depth / 10) * LEVEL
    if moment.startswith("2026-01-01"):
        return level + round((90 - latitude) * 12) * COLUMNS + round(longitude * 12) % COLUMNS
    if moment.startswith("2026-01-02"):
        return level + round((longitude + 180) * 12) % COLUMNS * ROWS + round((latitude + 80) * 12)
    return FILL


def counter(server, file, name):
    """Reads one of Linux's counts for a process. Other systems have none."""
    if sys.platform != "linux":
        return 0
    with open(f"/proc/{server.pid}/{file}") as lines:
        return next(int(line.split()[1]) for line in lines if line.startswith(name))


def measure_download(server, url, expected, status=200, headers={}):
    """Checks a download's bytes, and returns how many bytes the server read for it, in how many reads.
    Reads that miss the page cache can be counted more than once, so this measures a second download."""
    counts = lambda: [counter(server, "io", name) for name in ("rchar", "syscr")]
    for _ in range(2):
        before = counts()
        assert call("GET", url, status, headers=headers).read() == expected
    return [now - was for now, was in zip(counts(), before)]


def check_bay(server, longitudes):
    bay = describe(f"longitude={longitudes}&latitude=-20..-15")
    assert bay["shape"] == [3, DEPTHS, 61, 61]
    times, depths, rows, columns = (bay["axes"][axis]["values"] for axis in bay["order"])
    expected = [expected_cell(t, d, y, x) for t in times for d in depths for y in rows for x in columns]

    read, _ = measure_download(server, bay["url"], array("I", expected).tobytes())
    stored = bay["size"] * 2 // 3
    print(f"a bay with {stored} stored bytes took {read} bytes of reading")
    assert read <= stored + 4096  # The request counts too.


def check_merged_reads(server):
    """The slice wants 12,800 pieces of 244 bytes, with 780 bytes between each and the next."""
    axes = {
        "time": {"values": ["2026-01-01T12:00:00Z"]},
        "depth": {"start": 0, "step": 10, "count": 50},
        "latitude": {"start": 40, "step": 1 / 12, "count": 256},
        "longitude": {"start": -20, "step": 1 / 12, "count": 256},
    }
    put_json("/datasets/shelf", {"cell": CELL, "axes": axes})
    put_json("/datasets/shelf/files/all", {"cell": CELL, "order": list(axes), "axes": axes})
    call("PUT", "/datasets/shelf/files/all/data", 200, array("I", range(50 * 256 * 256)).tobytes())

    strip = describe("longitude=-10..-5", "shelf")
    assert strip["shape"] == [1, 50, 256, 61]
    expected = array("I", (row * 256 + x for row in range(50 * 256) for x in range(120, 181))).tobytes()
    for first, status, headers in [(0, 200, {}), (100_001, 206, {"range": "bytes=100001-"})]:
        _, reads = measure_download(server, strip["url"], expected[first:], status, headers)
        print(f"12,800 nearby pieces, from byte {first}, took {reads} reads")
        assert reads <= 100


def check_sampling(server):
    """A map at whole degrees wants 4 bytes in every 48, of one row in every 12."""
    axes = {**AXES, "time": {"values": ["2026-01-01T12:00:00Z"]}, "depth": {"values": [0.5]}}
    put_json("/datasets/top", {"cell": CELL, "axes": axes})
    put_json("/datasets/top/files/all", {"cell": CELL, "order": list(axes), "axes": axes})
    call("PUT", "/datasets/top/files/all/data", 200, array("I", range(LEVEL)).tobytes())

    world = describe("stride=latitude:12,longitude:12", "top")
    assert world["shape"] == [1, 1, 171, 360] and world["size"] == 246_240
    assert world["axes"]["latitude"]["values"] == list(range(-80, 91))
    assert world["axes"]["longitude"]["values"] == list(range(-180, 180))
    expected = array("I", (12 * (y * COLUMNS + x) for y in range(171) for x in range(360))).tobytes()

    read, reads = measure_download(server, world["url"], expected)
    print(f"a map at whole degrees took {read} bytes in {reads} reads")
    assert read <= 3_000_000 and reads <= 400

    mooring = describe("longitude=~-5.03&latitude=~45.21", "top")
    assert mooring["axes"]["longitude"]["values"] == [-5]
    assert mooring["axes"]["latitude"]["values"] == [45.25]
    assert call("GET", mooring["url"], 200).read() == array("I", [1503 * COLUMNS + 2100]).tobytes()


def check_thinned_grid():
    """This takes several blocks, and its strides divide neither the grid nor the way to a seam."""
    thin = describe("longitude=100..460&stride=depth:2,latitude:5,longitude:7")
    assert thin["shape"] == [3, (DEPTHS + 1) // 2, 409, 618]
    times, depths, rows, columns = (thin["axes"][axis]["values"] for axis in thin["order"])
    cells = (expected_cell(t, d, y, x) for t in times for d in depths for y in rows for x in columns)
    expected = array("I", cells).tobytes()
    assert call("GET", thin["url"], 200).read() == expected
    assert call("GET", thin["url"], 206, headers={"range": "bytes=700001-"}).read() == expected[700_001:]


def digest(*replies):
    found = hashlib.sha256()
    for reply in replies:
        while chunk := reply.read(1 << 20):
            found.update(chunk)
    return found.digest()


def check_whole_grid(server):
    whole = describe("")
    began = time.monotonic()
    full = digest(call("GET", whole["url"], 200))
    print(f"{whole['size']} bytes took {time.monotonic() - began:.1f} s")

    cut = whole["size"] // 2 + 1
    ranges = [f"bytes=0-{cut - 1}", f"bytes={cut}-"]
    assert digest(*(call("GET", whole["url"], 206, headers={"range": r}) for r in ranges)) == full
    peak = counter(server, "status", "VmHWM") >> 10
    print(f"the most memory in use was {peak} MB")
    assert peak < 100


def check_removal_during_download():
    url = describe("")["url"]
    reply = call("GET", url, 200)
    call("DELETE", "/datasets/sea/files/by-columns", 204)
    try:
        while reply.read(1 << 20):
            pass
    except ConnectionResetError:
        pass
    assert reply.length > 0, "the download should have been cut short"
    call("GET", url, 410, headers={"range": "bytes=1000-"})


def check_longest_axes():
    million = range(1_000_000)
    hour = lambda i: time.strftime("%Y-%m-%dT%H:%M:%SZ", time.gmtime(i * 3600))
    axes = {
        "time": {"values": [hour(i) for i in million]},
        "depth": {"values": list(range(18_000))},
        "latitude": {"values": [i / 12_000 for i in million]},
        "longitude": {"values": [0]},
    }
    put_json("/datasets/vast", {"cell": CELL, "axes": axes})
    order = ["latitude", "time", "depth", "longitude"]
    put_json("/datasets/vast/files/all", {"cell": CELL, "order": order, "axes": axes})
    for path in ["/datasets/vast", "/datasets/vast/files/all"]:
        assert json.load(call("GET", path, 200))["axes"] == axes

    whole = describe("", "vast")
    assert whole["size"] == 72 * 10**15
    assert call("GET", whole["url"], 206, headers={"range": "bytes=-5"}).read() == b"\xff" * 5

    thin = describe("depth=~17999.5&stride=time:2,latitude:1000000", "vast")
    assert thin["shape"] == [500_000, 1, 1, 1] and thin["axes"]["depth"]["values"] == [17_999]
    assert thin["axes"]["time"]["values"] == axes["time"]["values"][::2]


def check_longest_halfway_axis():
    """Each of a million longitudes is halfway between two units, so each is looked up in the grid."""
    spot = {**{axis: {"values": [0]} for axis in AXES}, "time": AXES["time"]}
    west = {**spot, "longitude": {"start": -179.97802734375, "step": 0.0003, "count": 1_000_000}}
    values = [float(f"{18_002_197_265_625 + i * 30_000_000}e-11") for i in range(1_000_000)]
    east = {**spot, "longitude": {"values": values[::-1]}}
    put_json("/datasets/halves", {"cell": CELL, "axes": west})
    put_json("/datasets/halves/files/all", {"cell": CELL, "order": list(east), "axes": east})
    assert describe(f"longitude={values[1]}..{values[-2]}", "halves")["shape"] == [3, 1, 1, 999_998]


def check_longest_lengthening():
    """The grid reaches a million times, beside a million depths, in two steps."""
    path = "/datasets/growing"
    hours = [time.strftime("%Y-%m-%dT%H:%M:%SZ", time.gmtime(i * 3600)) for i in range(1_000_001)]
    spot = {axis: {"values": [0]} for axis in AXES}
    others = {**spot, "depth": {"values": [i / 10 for i in range(1_000_000)]}}
    grid = lambda count: {"cell": CELL, "axes": {**others, "time": {"values": hours[:count]}}}

    def store(name, first, end):
        axes = {**spot, "time": {"values": hours[first:end]}}
        put_json(f"{path}/files/{name}", {"cell": CELL, "order": list(axes), "axes": axes})
        call("PUT", f"{path}/files/{name}/data", 200, array("I", range(first, end)).tobytes())

    put_json(path, grid(1))
    store("first", 0, 1)
    links = {1: describe("depth=0", "growing")["url"]}
    for was, count in [(1, 999_999), (999_999, 1_000_000)]:
        assert json.load(put_json(path, grid(count), 200)) == {"added": count - was}
        store(f"up-to-{count}", was, count)
        links[count] = describe("depth=0", "growing")["url"]

    put_json(path, grid(1_000_001), 400)
    for count, url in links.items():
        assert call("GET", url, 200).read() == array("I", range(count)).tobytes()


if __name__ == "__main__":
    server = start()
    try:
        upload_two_days()
        server.kill()
        server.wait()
        server = start()
        check_bay(server, "177..-178")  # the seam of the grid, and of one file
        check_bay(server, "-2..3")  # the seam of the other file
        check_merged_reads(server)
        check_sampling(server)
        check_thinned_grid()
        check_whole_grid(server)
        check_removal_during_download()
        check_longest_axes()
        check_longest_halfway_axis()
        check_longest_lengthening()
        server.terminate()
        assert server.wait(30) == 0
    finally:
        server.kill()
