#!/usr/bin/env python3
"""Publishes on a store of 400 periods and 120 rates, while others keep using it."""
import concurrent.futures
import ctypes
import datetime
import fcntl
import itertools
import os
import pathlib
import shutil
import subprocess
import threading
import time

PERIODS, RATES, LOOPS = 400, 120, 8
START = datetime.date(2000, 1, 1)
PROGRAM = os.environ["PROGRAM"]
QUESTION = ["show", "store", "2000-06-01"]
AMEND = ["amend", "store", "budget"]
NEW_RATE = "rate r1 42%"
PR_SET_TIMERSLACK = 29


def run(*arguments):
    command = [PROGRAM, *arguments]
    return subprocess.run(command, check=True, stdout=subprocess.PIPE, text=True, timeout=15).stdout


def set_up():
    """Makes the store `unamended`, and the amendment `budget`."""
    for day in range(PERIODS):
        date = START + datetime.timedelta(day)
        dates = (f"from {date}\n" if day > 0 else "") + (f"until {date}\n" if day < PERIODS - 1 else "")
        pathlib.Path(f"p{day}").write_text(dates + "".join(f"rate r{name} {day}%\n" for name in range(RATES)))

    pathlib.Path("budget").write_text(f"{NEW_RATE}\n")
    run("init", "unamended", *(f"p{day}" for day in range(PERIODS)), "--date", "2020-01-01")


def reset_store():
    if os.path.exists("store"):
        shutil.rmtree("store")
    shutil.copytree("unamended", "store")


def keep_asking(stop):
    answers = set()
    while not stop.is_set():
        answers.add(run(*QUESTION))
    return answers


def test_writer_passes_loops_of_questions():
    reset_store()
    before = run(*QUESTION)
    stop = threading.Event()
    with concurrent.futures.ThreadPoolExecutor(LOOPS) as pool:
        loops = [pool.submit(keep_asking, stop) for _ in range(LOOPS)]
        try:
            time.sleep(1)
            assert run(*AMEND).startswith("published")
            time.sleep(0.5)
        finally:
            stop.set()

    after = run(*QUESTION)
    assert NEW_RATE in after
    assert all(loop.result() <= {before, after} for loop in loops)


def publish_past_script(questions, writer_cores=None):
    """The script asks its questions under a shared flock, and only prints a line before the next."""
    reset_store()
    store = os.open("store", os.O_RDONLY)
    writer, started = None, time.monotonic()
    with open("log", "w") as log:
        for flocks in itertools.count():
            fcntl.flock(store, fcntl.LOCK_SH)
            if writer is None:
                writer = subprocess.Popen([PROGRAM, *AMEND], stdout=log)
                if writer_cores:
                    os.sched_setaffinity(writer.pid, writer_cores)
            is_published = len(list(pathlib.Path("store").glob("????-??-??"))) == 2
            for _ in range(questions):
                assert (NEW_RATE in run(*QUESTION)) == is_published
            fcntl.flock(store, fcntl.LOCK_UN)
            print("asked", file=log, flush=True)

            # On a slow machine, the writer still gets its share of gaps.
            if is_published or (flocks > 40 and time.monotonic() - started > 10):
                break

    os.close(store)
    assert writer.wait(15) == 0
    assert is_published, f"{flocks} flocks of {questions} questions held off the writer"


def test_writer_gets_in_between_flocks():
    publish_past_script(questions=1)
    publish_past_script(questions=12)


def set_timer_slack(nanoseconds):
    """Lets each sleep last this much too long, here and in new processes. 0 restores the default."""
    assert ctypes.CDLL(None).prctl(PR_SET_TIMERSLACK, ctypes.c_ulong(nanoseconds)) == 0


def test_writer_that_is_woken_late_gets_in_between_flocks():
    """A writer that only tries when it's woken hits a gap by luck, so it has to get in several times.

    It's kept off the script's core, since nothing but a prompt waking would let it run there during
    a gap.
    """
    cores = os.sched_getaffinity(0)
    script_core, *writer_cores = cores
    if not writer_cores:
        return

    os.sched_setaffinity(0, [script_core])
    set_timer_slack(4_000_000)
    for _ in range(4):
        publish_past_script(questions=12, writer_cores=writer_cores)

    set_timer_slack(0)
    os.sched_setaffinity(0, cores)


set_up()
test_writer_passes_loops_of_questions()
test_writer_gets_in_between_flocks()
test_writer_that_is_woken_late_gets_in_between_flocks()
