#!/usr/bin/env python3
"""Runs the built program, $PROGRAM, on logs that are wide, long and deep."""
import json
import os
import subprocess
import time


class Log:
    def __init__(self):
        self.lines = []

    def exchange(self, command, arguments, body):
        seq = len(self.lines)
        self.add(type="request", seq=seq, command=command, arguments=arguments)
        self.add(type="response", request_seq=seq, command=command, success=True, body=body)

    def add(self, **message):
        self.lines.append(json.dumps(message))

    def pause(self):
        self.exchange("continue", {}, {})
        self.add(type="event", event="stopped", body={"reason": "step", "threadId": 1})
        self.exchange("stackTrace", {"threadId": 1}, {"stackFrames": [{"id": 1, "name": "f"}]})
        self.exchange("scopes", {"frameId": 1}, {"scopes": [variable("Locals", "", 1)]})

    def page(self, handle, variables, **window):
        self.exchange("variables", {"variablesReference": handle, **window}, {"variables": variables})

    def report(self, name):
        log = "\n".join(self.lines).encode()
        started = time.monotonic()
        run = subprocess.run([os.environ["PROGRAM"]], input=log, capture_output=True, timeout=120)
        print(f"{name}: {len(log) // 10**6} MB in {time.monotonic() - started:.1f} s")
        assert (run.returncode, run.stderr) == (0, b""), run.stderr
        return run.stdout.decode()


def variable(name, value, handle=0):
    return {"name": name, "value": str(value), "variablesReference": handle}


def wide(size):
    """One huge table in overlapping pages, fetched backward. Only one entry changes."""
    log = Log()
    for changed in (None, 77):
        log.pause()
        for start in range(size, -1, -100):
            page = range(start, min(start + 150, size))
            log.page(1, [variable(f"[{i}]", i == changed) for i in page], start=start, count=150)
    report = log.report("wide")
    assert report.count(" = ") == 2 * size and "unknown" not in report
    assert report.endswith("pause 2\n  changed  #0 f > Locals > [77]: False -> True\n")


def long(pauses):
    log = Log()
    for tick in range(pauses):
        log.pause()
        log.page(1, [variable("tick", tick), variable("hp", 3)])
    assert log.report("long").count("  changed ") == pauses - 1


def deep(links):
    """A ring of tables that gains a link, so that the two pauses never line up again."""
    log = Log()
    for size in (links, links + 1):
        log.pause()
        for handle in range(1, size + 1):
            log.page(handle, [variable("next", "table", handle % size + 1)])
    report = log.report("deep")
    assert report.count("next = table") == 2 * links + 1
    assert report.count("cycle back to") == 2 and report.count("relinked") == 1


def tall(depth):
    """A stack of anonymous frames whose locals all have one handle. Only one frame's change."""
    log = Log()
    for changed in (None, 77):
        log.exchange("initialize", {}, {})
        log.add(type="event", event="stopped", body={"reason": "breakpoint", "threadId": 1})
        frames = [{"id": level, "name": "?", "line": 4} for level in range(depth)]
        log.exchange("stackTrace", {"threadId": 1}, {"stackFrames": frames})
        for level in range(depth):
            log.exchange("scopes", {"frameId": level}, {"scopes": [variable("Locals", "", 1)]})
            log.page(1, [variable("hit", level == changed)])
    report = log.report("tall")
    assert report.count(" = ") == 2 * depth and "unknown" not in report
    assert report.endswith("pause 2\n  changed  #77 ? > Locals > hit: False -> True\n")


wide(500_000)
long(50_000)
deep(5_000)
tall(50_000)
