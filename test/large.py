#!/usr/bin/env python3
"""Runs the built program, $PROGRAM, on logs that are wide, long and deep."""
import json
import os
import subprocess


class Log:
    def __init__(self):
        self.lines = []

    def exchange(self, command, arguments, body):
        seq = len(self.lines)
        self.add(type="request", seq=seq, command=command, arguments=arguments)
        self.add(type="response", request_seq=seq, command=command, success=True, body=body)

    def add(self, **message):
        self.lines.append(json.dumps(message))

    def stop(self, frames, reason, resume="continue"):
        """Resumes, stops again, and fetches the stack."""
        self.exchange(resume, {}, {})
        self.add(type="event", event="stopped", body={"reason": reason, "threadId": 1})
        self.exchange("stackTrace", {"threadId": 1}, {"stackFrames": frames})

    def scope(self, frame_id, name, handle):
        self.exchange("scopes", {"frameId": frame_id}, {"scopes": [variable(name, "", handle)]})

    def pause(self, frames=({"id": 1, "name": "f"},), reason="step"):
        self.stop(frames, reason)
        self.scope(1, "Locals", 1)

    def page(self, handle, variables, **window):
        self.exchange("variables", {"variablesReference": handle, **window}, {"variables": variables})

    def run(self, name, *options):
        """Returns the output, and the processor time that it took."""
        log = "\n".join(self.lines).encode()
        started = children_time()
        command = [os.environ["PROGRAM"], *options]
        run = subprocess.run(command, input=log, capture_output=True, timeout=120)
        seconds = children_time() - started
        print(f"{name}: {len(log) // 10**6} MB in {seconds:.1f} s")
        assert (run.returncode, run.stderr) == (0, b""), run.stderr
        return run.stdout.decode(), seconds

    def report(self, name):
        output, self.report_seconds = self.run(name)
        return output

    def follow(self, path):
        """Comes after `report`. The bound allows for a noisy machine, but not for quadratic work."""
        output, seconds = self.run(f"  following {path[:30]}", "--follow", path)
        assert seconds < 4 * self.report_seconds + 2
        return output

    def hide(self, names):
        """Comes after `report`, and has the same bound as `follow`."""
        output, seconds = self.run(f"  hiding {len(names)}", *(f"--hide={name}" for name in names))
        assert seconds < 4 * self.report_seconds + 2
        return output


def children_time():
    times = os.times()
    return times.children_user + times.children_system


def variable(name, value, handle=0):
    return {"name": name, "value": str(value), "variablesReference": handle}


def wide(size):
    """One huge table in overlapping pages, fetched backward. Only one entry changes."""
    log = Log()
    for changed in (None, 77):
        log.pause()
        for start in range(size, -1, -100):
            page = range(start, min(start + 150, size))
            log.page(1, [variable(f"[{i}]", i == changed) for i in page], start=start, count=150)
    report = log.report("wide")
    assert report.count(" = ") == 2 * size and "unknown" not in report
    assert report.endswith("pause 2\n  changed  #0 f > Locals > [77]: False -> True\n")
    report = log.hide([f"[{i}]" for i in range(10_000)])
    assert report.count(" = ") == 2 * (size - 10_000) and report.endswith("pause 2\n  none seen\n")
    assert log.follow("*") == (
        "History of f > Locals > [77] (thread 1)\n"
        "  pause 1: False\n"
        "  pause 2: True [changed since pause 1]\n"
    )


def long(pauses):
    log = Log()
    for tick in range(pauses):
        log.pause()
        log.page(1, [variable("tick", tick), variable("hp", 3)])
    assert log.report("long").count("  changed ") == pauses - 1
    assert log.follow("tick").count("[changed ") == pauses - 1


def deep(links):
    """A ring of tables that gains a link, so that the two pauses never line up again."""
    log = Log()
    for size in (links, links + 1):
        log.pause()
        for handle in range(1, size + 1):
            log.page(handle, [variable("next", "table", handle % size + 1)])
    report = log.report("deep")
    assert report.count("next = table") == 2 * links + 1
    assert report.count("cycle back to") == 2 and report.count("relinked") == 1
    assert log.follow(" > ".join(["next"] * 15_000)).endswith("pause 1: table\n  pause 2: table\n")


def rings(links):
    """Rings of tables that print their addresses, which a variable and two frames' globals reach.
    No two rings have the same length, and the globals' print alike."""
    log = Log()
    frames = [{"id": id, "name": f"f{id}", "source": {"path": "a.lua"}} for id in (1, 2)]
    for at in (0, 1):
        log.pause(frames)
        log.page(1, [variable("cur", f"0x{at}", 10 + at), variable("ring", "0x0", 10)])
        for step in range(at, links + 2 * at):
            here, after = step % (links + at), (step + 1) % (links + at)
            log.page(10 + here, [variable("next", f"0x{after}", 10 + after)])
        for id in (1, 2):
            first, size = 2 * id * links, links + 2 * at + id
            log.scope(id, "Globals", first)
            for link in range(size):
                log.page(first + link, [variable("next", "table", first + (link + 1) % size)])
    report = log.report("rings")
    assert report.count("  relinked ") == 2 and "unknown" not in report


def framed(depth):
    """Every frame has its own handle for the globals, and fetches one that no other does."""
    log = Log()
    frames = [{"id": level, "name": f"f{level}", "source": {"path": "a.lua"}} for level in range(depth)]
    for changed in (None, 77):
        log.stop(frames, "breakpoint")
        for level in range(depth):
            log.scope(level, "Globals", level + 1)
            page = [variable("tick", changed), variable(f"g{level}", level == changed)]
            log.page(level + 1, page, count=2)
    assert log.report("framed").endswith(
        "pause 2\n  changed  #0 f0 > Globals > tick: None -> 77\n"
        "  changed  #77 f77 > Globals > g77: False -> True\n"
    )
    assert log.follow("*").count("[changed ") == 2


def tall(depth):
    """A stack of anonymous frames whose locals all have one handle. Only one frame's change."""
    log = Log()
    frames = [{"id": level, "name": "?", "line": 4} for level in range(depth)]
    for changed in (None, 77):
        log.stop(frames, "breakpoint", resume="initialize")
        for level in range(depth):
            log.scope(level, "Locals", 1)
            log.page(1, [variable("hit", level == changed)])
    report = log.report("tall")
    assert report.count(" = ") == 2 * depth and "unknown" not in report
    assert report.endswith("pause 2\n  changed  #77 ? > Locals > hit: False -> True\n")
    assert log.follow("hit").count("History of ") == depth


def sparse(size, pauses):
    """A huge table that's opened only at the first pause and the last. Half its entries change."""
    log = Log()
    for at in range(pauses):
        log.pause()
        is_nil = 1 <= at < pauses // 2
        log.page(1, [variable("big", "nil") if is_nil else variable("big", "table", 2)])
        if at in (0, pauses - 1):
            log.page(2, [variable(f"[{i}]", at * (i % 2)) for i in range(size)])
    log.report("sparse")
    histories = log.follow("big > *")
    assert histories.count("History of ") == size // 2
    assert histories.endswith(
        f"  pause 1: 0\n  pauses 2-{pauses // 2}: <unknown: big = nil>\n"
        f"  pauses {pauses // 2 + 1}-{pauses - 1}: <unknown>\n"
        f"  pause {pauses}: {pauses - 1} [changed since pause 1]\n"
    )


def knotted(size):
    """Every entry of a huge table leads back to it, so the paths through it are beyond counting."""
    log = Log()
    for hp in (3, 2):
        log.pause()
        log.page(1, [variable("all", "table", 2)])
        links = [variable(f"[{i}]", "table", 2) for i in range(size)]
        log.page(2, links + [variable("hp", hp), variable("mp", 1)])
    log.report("knotted")
    assert log.follow("all > * > * > * > mp") == "all > * > * > * > mp: no change seen\n"
    assert log.follow("all > * > hp").count("[changed ") == size


def scattered(pauses):
    """No pause's anonymous frame matches another's, so each starts a history."""
    log = Log()
    for at in range(pauses):
        log.pause([{"id": 1, "name": "?", "line": at + 1}], "breakpoint")
        log.page(1, [variable("n", at)])
    log.report("scattered")
    histories = log.follow("n")
    assert histories.count("History of ") == pauses and "changed" not in histories


wide(500_000)
long(50_000)
deep(5_000)
rings(2_000)
framed(30_000)
tall(50_000)
sparse(200_000, 5_000)
knotted(200_000)
scattered(50_000)
