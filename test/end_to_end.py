#!/usr/bin/env python3
"""Runs the built program, $PROGRAM, against the demo service over a real socket."""
import json
import os
import pathlib
import signal
import subprocess
import sys
import time
import xml.etree.ElementTree as xml

demo = pathlib.Path(__file__).resolve().parent.parent / "demo"
sys.path.insert(0, str(demo))
sys.dont_write_bytecode = True
import service

server = service.Service(int(os.environ["PORT"]))
environment = {**os.environ, "RENDER_URL": f"http://127.0.0.1:{server.server_port}"}


def start(job, folder, *options):
    command = [os.environ["PROGRAM"], job, folder, *options]
    return subprocess.Popen(command, env=environment, stdout=subprocess.PIPE, text=True)


def finish(process, exit_code):
    output, _ = process.communicate(timeout=240)
    assert process.returncode == exit_code, (process.returncode, output[-2000:])
    return output


def reset(**behavior):
    vars(server).update(requested=[], most_at_once=0, refused=(), draw=service.draw)
    vars(server).update(behavior)


def wait_for_requests(count):
    give_up = time.monotonic() + 30
    while len(server.requested) < count:
        assert time.monotonic() < give_up
        time.sleep(0.01)


def line_ends(file):
    """Returns both ends of every line in an export, in the export's own coordinates."""
    ends = []
    for sheet in xml.parse(file).findall("{*}svg"):
        for line in sheet.findall("{*}polyline"):
            points = line.get("points").split()
            for x, y in (points[0].split(","), points[-1].split(",")):
                place = (int(sheet.get("x")) + int(x), int(sheet.get("y")) + int(y))
                ends.append((line.get("data-id"), place))
    return ends


def test_a_sheet_that_times_out_blocks_only_its_export():
    reset(seconds_for=lambda sheet: 60 if sheet == "C1" else 0.1)
    options = ["--workers", "2", "--attempts", "2", "--timeout", "3s"]
    output = finish(start(demo / "job.json", "slow", *options), 1)
    assert output.endswith("export east is blocked by C1\ndone: 5/6 sheets, 5/7 edges, 1/2 exports\n")
    assert server.requested.count("C1") == 2 and server.most_at_once == 2

    # Of the eight lines' sixteen ends, the two at each of four edges have become one.
    assert len(set(line_ends("slow/exports/west.svg"))) == 12


def test_a_stopped_run_resumes(stop, repeated_renders):
    reset(seconds_for=lambda sheet: 1.5 if sheet in ("C1", "A2") else 0.1)
    arguments = [demo / "job.json", stop.name, "--workers", "2", "--timeout", "5s"]
    first = start(*arguments)
    wait_for_requests(4)
    first.send_signal(stop)
    finish(first, -stop)

    assert finish(start(*arguments), 0).endswith("done: 6/6 sheets, 7/7 edges, 2/2 exports\n")
    assert len(server.requested) == 6 + repeated_renders and server.most_at_once == 2


def test_a_large_job(side):
    reset(seconds_for=lambda sheet: 0)
    sheets = [{"name": f"s{x}_{y}", "column": x, "row": y} for y in range(side) for x in range(side)]
    names = [sheet["name"] for sheet in sheets]
    exports = [{"name": f"row{y}", "sheets": names[y * side:(y + 1) * side]} for y in range(side)]
    exports.append({"name": "all", "sheets": names})
    pathlib.Path("large.json").write_text(json.dumps({"region": "r", "sheets": sheets, "exports": exports}))

    output = finish(start("large.json", "large", "--workers", "16"), 0)
    edges = 2 * side * (side - 1)
    assert output.count("stitched") == edges and "loose" not in output
    assert sorted(server.requested) == sorted(names) and server.most_at_once <= 16
    assert len(set(line_ends("large/exports/all.svg"))) == 4 * side * side - edges


def test_the_largest_drawing():
    def draw(request):
        drawing = service.draw(request)
        if request["sheet"] in ("A1", "C1"):
            room = (16 << 20) - len(json.dumps(drawing))
            count = room // len("[5,5],") + (1000 if request["sheet"] == "C1" else 0)
            drawing["lines"][0]["points"][1:1] = [[5, 5]] * count
        return drawing

    reset(seconds_for=lambda sheet: 0, draw=draw)
    output = finish(start(demo / "job.json", "heavy"), 1)
    assert server.requested.count("C1") == 1
    assert output.endswith("export east is blocked by C1\ndone: 5/6 sheets, 5/7 edges, 1/2 exports\n")


def test_the_longest_names():
    reset(seconds_for=lambda sheet: 0)
    names = ["a" * 100, "b" * 100]
    sheets = [{"name": name, "column": x, "row": 0} for x, name in enumerate(names)]
    exports = [{"name": "x" * 100, "sheets": names}]
    pathlib.Path("long.json").write_text(json.dumps({"region": "r", "sheets": sheets, "exports": exports}))
    assert finish(start("long.json", "long"), 0).endswith("done: 2/2 sheets, 1/1 edges, 1/1 exports\n")


test_a_sheet_that_times_out_blocks_only_its_export()
test_a_stopped_run_resumes(signal.SIGTERM, repeated_renders=0)
test_a_stopped_run_resumes(signal.SIGKILL, repeated_renders=2)
test_a_large_job(side=30)
test_the_largest_drawing()
test_the_longest_names()
