#!/usr/bin/env python3
"""Publishes 5,000 periods of 50 values, and then 200 amendments, whose first try is killed.

Then does as many periods again, with names that come and go, repeats a command on those, and asks
for sources through a long history of many values.
"""
import datetime
import os
import pathlib
import random
import subprocess
import time

DAYS, VALUES, AMENDMENTS = 5000, 50, 200
START = datetime.date(2000, 1, 1)


def run(*arguments):
    command = [os.environ["PROGRAM"], *arguments]
    return subprocess.run(command, check=True, stdout=subprocess.PIPE, text=True).stdout


def rule_file(first, last, rates):
    """The first and the last of the days stand for the rest of the calendar."""
    since = "0000-01-01" if first == 0 else START + datetime.timedelta(first)
    until = "9999-12-31" if last == DAYS - 1 else START + datetime.timedelta(last)
    lines = "".join(f"rate r{name} {rate}%\n" for name, rate in rates.items())
    return f"from {since}\nuntil {until}\n{lines}"


def save(name, text):
    pathlib.Path(name).write_text(text)
    return name


def listing(date, rows):
    return f"# published {date}\n" + "\n".join(rule_file(day, day, row) for day, row in enumerate(rows))


# No amendment names r0, so each day stays a period of its own.
rows = [{name: day for name in range(VALUES)} for day in range(DAYS)]
periods = [save(f"p{day}", rule_file(day, day, row)) for day, row in enumerate(rows)]
run("init", "store", *periods, "--date", "2020-01-01")
known_then = listing("2020-01-01", rows)

random.seed(1)
amendments = []
for number in range(AMENDMENTS):
    first, last = sorted(random.randrange(DAYS) for _ in range(2))
    rates = {random.randrange(1, VALUES): random.randrange(100)}
    amendments.append(save(f"a{number}", rule_file(first, last, rates)))
    for row in rows[first : last + 1]:
        row.update(rates)

# Kill a writer as soon as it has started on its files.
unfinished = pathlib.Path("store/.unfinished-publication")
writer = subprocess.Popen([os.environ["PROGRAM"], "amend", "store", *amendments], stdout=subprocess.DEVNULL)
while writer.poll() is None and not unfinished.exists():
    time.sleep(0.001)
writer.kill()
writer.wait()

# On a busy machine, it may have committed before the kill reached it.
if unfinished.exists():
    assert run("periods", "store") == known_then
    assert run("recover", "store") == "discarded an unfinished publication\n"
    assert sorted(os.listdir("store")) == [".ledger", "2020-01-01"]
    run("amend", "store", *amendments)

_, _, today = sorted(os.listdir("store"))
assert run("periods", "store") == listing(today, rows)
assert run("periods", "store", "--known", "2020-12-31") == known_then
middle = DAYS // 2
cited = run("show", "store", str(START + datetime.timedelta(middle)), "--sources")
assert cited.splitlines()[3:] == [
    f"rate r{name} {rate}% # published " + ("2020-01-01" if rate == middle else f"{today}, was {middle}%")
    for name, rate in rows[middle].items()
]
assert run("verify", "store").count(f"intact: {DAYS:,} periods") == 2

# Each day drops one name and adds another. They come around again, so no one order suits them all.
rows = [{(day + at) % 2000: day for at in range(VALUES)} for day in range(DAYS)]
periods = [save(f"p{day}", rule_file(day, day, row)) for day, row in enumerate(rows)]
run("init", "varying", *periods, "--varying-names", "--date", "2020-01-01")
known_then = listing("2020-01-01", rows)

ended, added = range(0, 2000, 10), dict.fromkeys(range(2000, 2000 + VALUES), 1)
reform = [f"abolish rate r{name}\n" for name in ended] + [f"introduce rate r{name} 1%\n" for name in added]
run("amend", "varying", save("reform", "".join(reform)))
rows = [{name: rate for name, rate in row.items() if name not in ended} | added for row in rows]

_, _, today = sorted(os.listdir("varying"))
assert run("periods", "varying") == listing(today, rows)
assert run("periods", "varying", "--known", "2020-12-31") == known_then

# In every period, a repeat of this command would put r2000 after the new rate.
moves = [save("out", "abolish rate r2000\n"), save("back", "introduce rate r2000 1%\nintroduce rate new 1%\n")]
run("init", "repeated", *pathlib.Path("varying", today).glob("*.rules"), "--varying-names", "--date", "2020-01-01")
run("amend", "repeated", *moves, "--date", "2020-01-02")
assert run("amend", "repeated", *moves) == "nothing to publish: the publication of 2020-01-02 already says this\n"

# Each publication changes one rate, and adds one at the front, so that none keeps its place.
NAMES, PUBLICATIONS = 10_000, 100
everything = "".join(f"rate r{name} 1%\n" for name in range(NAMES))
run("init", "long", save("everything", everything), "--date", str(START))
lines = [f"rate r{name} 1% # published {START}" for name in range(NAMES)]
added = []
for number in range(1, PUBLICATIONS):
    date = START + datetime.timedelta(number)
    change = f"rate r{number} 2%\nintroduce rate new{number} 3% before rate r0\n"
    run("amend", "long", save("change", change), "--date", str(date))
    lines[number] = f"rate r{number} 2% # published {date}, was 1%"
    added.append(f"rate new{number} 3% # published {date}")

assert run("show", "long", "2025-01-01", "--sources").splitlines()[3:] == added + lines
