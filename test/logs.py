#!/usr/bin/env python3
"""Runs the built program, $PROGRAM, with solvers that log, and with its outputs left unread for
longer than a solver may take. No solver may time out, and every line has to arrive whole."""
import concurrent.futures
import itertools
import json
import os
import pathlib
import re
import subprocess

EXAMPLE = pathlib.Path(__file__).resolve().parent.parent / "example"
TIMEOUT = 5
MAX_BACKLOG = 16 << 20
RETEST = {"type": "analysis", "bin": "corn", "lot": "a", "revision": 2, "percent": {"protein": 6, "moisture": 13}}
COMPLAINT = "recheck: finisher: the solver found no solution"

# Each of these runs the worker, and prints both of its outputs. A log that's unread mustn't hold up
# the mill, so slow_log is only read once the answer is out, or after half a minute.
PAUSE = f"sleep {TIMEOUT + 1}"
AWAIT_ANSWER = "for _ in $(seq 300); do grep -q 650.000 out && break; sleep 0.1; done"
WIRINGS = {
    "one_pipe": f'"$@" 2>&1 | ({PAUSE}; cat)',
    "one_file": '"$@" > out 2>&1; cat out',
    "slow_output": f'"$@" 2> log | ({PAUSE}; cat); cat log',
    "slow_log": f'"$@" 2>&1 > out | ({PAUSE}; {AWAIT_ANSWER}; cat out -)',
}

# The finisher's solver gives up, so the worker has a line of its own to log while the grower's runs.
SOLVER = r"""#!/bin/sh
if grep -q finisher; then sleep 0.3; echo '{"type":"no_solution"}'; exit; fi
log() { awk -v end="$LOG_LINES" 'BEGIN { while (n < end) { printf "%099d\n", n++; fflush() } }' >&2; }
sleep 0.1; log; sleep 0.4; log
echo '{"type":"solved","kg":{"corn":650,"concentrate":350}}'
"""


def run(wiring, log_lines, reply_count, timeout=TIMEOUT):
    """Checks what the mill is told, and returns the lines of the log."""
    folder = pathlib.Path(f"{wiring}-{log_lines}-{reply_count}")
    folder.mkdir()
    events = (EXAMPLE / "morning.jsonl").read_text() + json.dumps(RETEST) + "\n"
    events += '{"type":"inventory","bin":"corn"}\n' * reply_count
    (folder / "events").write_text(events)
    worker = [os.environ["PROGRAM"], EXAMPLE / "plant.json", "--state", "state", "--solver", "../solver"]
    command = ["sh", "-c", WIRINGS[wiring], "sh", *worker, "--timeout", f"{timeout}s"]
    with open(folder / "events") as stdin:
        env = {**os.environ, "LOG_LINES": str(log_lines)}
        lines = subprocess.check_output(command, stdin=stdin, cwd=folder, env=env, text=True).splitlines()

    told = [json.loads(line) for line in lines if line.startswith("{")]
    assert sum("line" in message for message in told) == events.count("\n"), folder.name
    verdict = [message for message in told if message.get("recipe") == "grower"][-1]
    assert verdict["type"] == "approved" and verdict["weights"][0]["kg"] == 650, (folder.name, verdict)
    return [line for line in lines if not line.startswith("{")]


def check_whole_log(wiring, log_lines, reply_count):
    log = "".join(line + "\n" for line in run(wiring, log_lines, reply_count))
    assert log.count(COMPLAINT) == 1, wiring
    assert log.replace(COMPLAINT + "\n", "") == "".join(f"{n:099}\n" for n in range(log_lines)) * 2, wiring


def check_runaway_log():
    *kept, notice = run("slow_log", 100_000, 0, timeout=60)
    dropped = int(re.fullmatch(r"recheck: (\d+) bytes of log were dropped", notice)[1])
    kept_size = len("\n".join(kept))
    assert abs(kept_size - MAX_BACKLOG) < 1 << 20, kept_size
    assert kept_size + dropped == 20_000_000 + len(COMPLAINT + "\n")


pathlib.Path("solver").write_text(SOLVER)
os.chmod("solver", 0o755)
cases = list(itertools.product(WIRINGS, [1, 3000], [0, 10_000]))
with concurrent.futures.ThreadPoolExecutor(len(cases)) as pool:
    list(pool.map(lambda case: check_whole_log(*case), cases))

check_runaway_log()
