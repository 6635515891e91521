#!/usr/bin/env python3
"""Runs the commands on large stores. Each trial has a store of its own."""
import datetime
import os
import pathlib
import random
import subprocess
import time

PROGRAM = os.environ["PROGRAM"]
DAYS, VALUES, AMENDMENTS = 5000, 50, 200
NAMES, PUBLICATIONS = 10_000, 100
START = datetime.date(2000, 1, 1)
FIRST_DATE = "2020-01-01"


def run(*arguments):
    return subprocess.run([PROGRAM, *arguments], check=True, stdout=subprocess.PIPE, text=True).stdout


def rule_file(first, last, rates):
    """The first and the last of the days stand for the rest of the calendar."""
    since = "0000-01-01" if first == 0 else START + datetime.timedelta(first)
    until = "9999-12-31" if last == DAYS - 1 else START + datetime.timedelta(last)
    lines = "".join(f"rate r{name} {rate}%\n" for name, rate in rates.items())
    return f"from {since}\nuntil {until}\n{lines}"


def save(name, text):
    pathlib.Path(name).write_text(text)
    return name


def listing(date, rows):
    """What `periods` prints. A row has one day's rates, and each day is a period of its own."""
    return f"# published {date}\n" + "\n".join(rule_file(day, day, row) for day, row in enumerate(rows))


def init(store, rows, *options):
    periods = [save(f"p{day}", rule_file(day, day, row)) for day, row in enumerate(rows)]
    run("init", store, *periods, *options, "--date", FIRST_DATE)


def second_date(store):
    _ledger, _first, second = sorted(os.listdir(store))
    return second


def draw_amendments(rows):
    """Returns their files, and what they make of the rows. None names r0, so no periods are joined."""
    random.seed(1)
    files, amended = [], [dict(row) for row in rows]
    for number in range(AMENDMENTS):
        first, last = sorted(random.randrange(DAYS) for _ in range(2))
        rates = {random.randrange(1, VALUES): random.randrange(100)}
        files.append(save(f"a{number}", rule_file(first, last, rates)))
        for row in amended[first : last + 1]:
            row.update(rates)

    return files, amended


def kill_while_writing(store, amendments):
    """Returns whether the writer was killed in time. On a busy machine, it may have committed."""
    unfinished = pathlib.Path(store, ".unfinished-publication")
    writer = subprocess.Popen([PROGRAM, "amend", store, *amendments], stdout=subprocess.DEVNULL)
    while writer.poll() is None and not unfinished.exists():
        time.sleep(0.001)
    writer.kill()
    writer.wait()
    return unfinished.exists()


def test_many_amendments_whose_first_try_is_killed():
    rows = [{name: day for name in range(VALUES)} for day in range(DAYS)]
    init("store", rows)
    known_then = listing(FIRST_DATE, rows)
    amendments, amended = draw_amendments(rows)
    if kill_while_writing("store", amendments):
        assert run("periods", "store") == known_then
        assert run("recover", "store") == "discarded an unfinished publication\n"
        assert sorted(os.listdir("store")) == [".ledger", FIRST_DATE]
        run("amend", "store", *amendments)

    today = second_date("store")
    assert run("periods", "store") == listing(today, amended)
    assert run("periods", "store", "--known", "2020-12-31") == known_then
    middle = DAYS // 2
    cited = run("show", "store", str(START + datetime.timedelta(middle)), "--sources")
    assert cited.splitlines()[3:] == [
        f"rate r{name} {rate}% # published " + (FIRST_DATE if rate == middle else f"{today}, was {middle}%")
        for name, rate in amended[middle].items()
    ]
    assert run("verify", "store").count(f"intact: {DAYS:,} periods") == 2


def rotating_rows():
    """Each day drops one name and adds another. They come around again, so no one order suits them all."""
    return [{(day + at) % 2000: day for at in range(VALUES)} for day in range(DAYS)]


def reform(rows):
    """Returns an amendment that ends every tenth name and adds r2000 onward, and the new rows."""
    ended, added = range(0, 2000, 10), dict.fromkeys(range(2000, 2000 + VALUES), 1)
    lines = [f"abolish rate r{name}\n" for name in ended] + [f"introduce rate r{name} 1%\n" for name in added]
    return "".join(lines), [{name: rate for name, rate in row.items() if name not in ended} | added for row in rows]


def test_names_that_come_and_go():
    rows = rotating_rows()
    init("varying", rows, "--varying-names")
    amendment, reformed = reform(rows)
    run("amend", "varying", save("reform", amendment))
    assert run("periods", "varying") == listing(second_date("varying"), reformed)
    assert run("periods", "varying", "--known", "2020-12-31") == listing(FIRST_DATE, rows)


def test_repeat_that_would_move_a_value_in_every_period():
    _, rows = reform(rotating_rows())
    init("repeated", rows, "--varying-names")

    # A second try would put r2000 after the new rate.
    moves = [save("out", "abolish rate r2000\n"), save("back", "introduce rate r2000 1%\nintroduce rate new 1%\n")]
    run("amend", "repeated", *moves, "--date", "2020-01-02")
    assert run("amend", "repeated", *moves) == "nothing to publish: the publication of 2020-01-02 already says this\n"


def test_sources_through_a_long_history():
    """Each publication changes one rate, and adds one at the front, so that none keeps its place."""
    everything = "".join(f"rate r{name} 1%\n" for name in range(NAMES))
    run("init", "long", save("everything", everything), "--date", str(START))
    lines = [f"rate r{name} 1% # published {START}" for name in range(NAMES)]
    added = []
    for number in range(1, PUBLICATIONS):
        date = START + datetime.timedelta(number)
        change = f"rate r{number} 2%\nintroduce rate new{number} 3% before rate r0\n"
        run("amend", "long", save("change", change), "--date", str(date))
        lines[number] = f"rate r{number} 2% # published {date}, was 1%"
        added.append(f"rate new{number} 3% # published {date}")

    assert run("show", "long", "2025-01-01", "--sources").splitlines()[3:] == added + lines


test_many_amendments_whose_first_try_is_killed()
test_names_that_come_and_go()
test_repeat_that_would_move_a_value_in_every_period()
test_sources_through_a_long_history()
