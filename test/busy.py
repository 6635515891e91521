#!/usr/bin/env python3
"""Publishes on a store of 400 periods and 120 rates, while eight loops keep asking questions.

Then publishes while one script keeps taking the shared flock, and releases it only briefly, also
on a machine that wakes sleepers late.
"""
import concurrent.futures
import ctypes
import datetime
import fcntl
import itertools
import os
import pathlib
import shutil
import subprocess
import threading
import time

PERIODS, RATES, LOOPS = 400, 120, 8
START = datetime.date(2000, 1, 1)
PROGRAM = os.environ["PROGRAM"]
QUESTION = ["show", "store", "2000-06-01"]
PR_SET_TIMERSLACK = 29


def run(*arguments):
    command = [PROGRAM, *arguments]
    return subprocess.run(command, check=True, stdout=subprocess.PIPE, text=True, timeout=15).stdout


for day in range(PERIODS):
    date = START + datetime.timedelta(day)
    dates = (f"from {date}\n" if day > 0 else "") + (f"until {date}\n" if day < PERIODS - 1 else "")
    pathlib.Path(f"p{day}").write_text(dates + "".join(f"rate r{name} {day}%\n" for name in range(RATES)))

pathlib.Path("budget").write_text("rate r1 42%\n")
run("init", "store", *(f"p{day}" for day in range(PERIODS)), "--date", "2020-01-01")
before = run(*QUESTION)
shutil.copytree("store", "unamended")
stop = threading.Event()


def keep_asking():
    answers = set()
    while not stop.is_set():
        answers.add(run(*QUESTION))
    return answers


with concurrent.futures.ThreadPoolExecutor(LOOPS) as pool:
    loops = [pool.submit(keep_asking) for _ in range(LOOPS)]
    try:
        time.sleep(1)
        assert run("amend", "store", "budget").startswith("published")
        time.sleep(0.5)
    finally:
        stop.set()

after = run(*QUESTION)
assert "rate r1 42%" in after
assert all(loop.result() <= {before, after} for loop in loops)


def publish_past_script(questions, writer_cores=None):
    """The script only prints a line between its flocks."""
    shutil.rmtree("store")
    shutil.copytree("unamended", "store")
    store = os.open("store", os.O_RDONLY)
    writer, started = None, time.monotonic()
    with open("log", "w") as log:
        for flocks in itertools.count():
            fcntl.flock(store, fcntl.LOCK_SH)
            if writer is None:
                writer = subprocess.Popen([PROGRAM, "amend", "store", "budget"], stdout=log)
                if writer_cores:
                    os.sched_setaffinity(writer.pid, writer_cores)
            is_published = len(list(pathlib.Path("store").glob("????-??-??"))) == 2
            for _ in range(questions):
                assert ("rate r1 42%" in run(*QUESTION)) == is_published
            fcntl.flock(store, fcntl.LOCK_UN)
            print("asked", file=log, flush=True)

            # On a slow machine, the writer still gets its share of gaps.
            if is_published or (flocks > 40 and time.monotonic() - started > 10):
                break

    os.close(store)
    assert writer.wait(15) == 0
    assert is_published, f"{flocks} flocks of {questions} questions held off the writer"


publish_past_script(1)
publish_past_script(12)

# From here on, each sleep may last 4 ms too long, as on a busy machine. A writer that only tries
# when it's woken then hits a gap by luck, so it has to get in several times. It's kept off the
# script's core, since nothing but a prompt waking would let it run there during a gap.
first_core, *other_cores = os.sched_getaffinity(0)
if other_cores:
    os.sched_setaffinity(0, [first_core])
    assert ctypes.CDLL(None).prctl(PR_SET_TIMERSLACK, ctypes.c_ulong(4_000_000)) == 0
    for _ in range(4):
        publish_past_script(12, other_cores)
