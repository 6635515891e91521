#!/usr/bin/env python3
"""Moves or replaces a store while a command waits, for each way of writing the store's path."""
import fcntl
import itertools
import os
import pathlib
import subprocess
import tempfile
import time

PROGRAM = os.environ["PROGRAM"]
TOP = pathlib.Path.cwd().resolve()

# A working folder, and the path from there of the store office/tax/S.
PATHS = [
    ("office/tax/S", "."),
    ("office/tax/S", "../S/"),
    ("office/tax/S/2024-03-01", ".."),
    ("office/tax", "S"),
    ("office/tax", "link"),
    ("office", "tax/S"),
    (".", "office/tax/S"),
    ("office/tax/S", "{site}/office/tax/S"),
]

# Each of these sets the store aside, and puts a copy from the backup in its place.
RESTORE_STORE = "mv office/tax/S old && cp -a backup/tax/S office/tax/S"
RESTORES = [
    RESTORE_STORE,
    "mv office/tax/S office/tax/S.old && cp -a backup/tax/S office/tax/S",
    "mv office/tax old && cp -a backup/tax office/tax",
    "mv office old && cp -a backup office",
]

# These leave no old copy, or no store in its place.
OTHER_MOVES = [
    "mv office/tax/S old",
    "mv office/tax/S old && ln -s ../../backup/tax/S office/tax/S",
    "rm -r office && cp -a backup office",
]

THERE_AND_BACK = "mv office old && mv old office"

INIT, AMEND = "init {store} {first}", "amend {store} {rise}"
COMMANDS_WITH_FILES = [INIT, AMEND, f"{AMEND} --dry-run"]
COMMANDS = COMMANDS_WITH_FILES + ["show {store} 2025-01-01", "periods {store}", "verify {store}", "recover {store}"]

FIRST, RISE = "rate basic 20%\n", "rate basic 21%\n"


def shell(script, folder):
    subprocess.run(script, shell=True, check=True, cwd=folder, stdout=subprocess.DEVNULL)


def new_site():
    site = pathlib.Path(tempfile.mkdtemp(dir=TOP))
    shell("cp -a ../office . && cp -a office backup", site)
    return site


def start(command, site, folder, store, first=TOP / "first", rise=TOP / "rise"):
    store = store.format(site=site)
    words = [word.format(store=store, first=first, rise=rise) for word in command.split()]
    return subprocess.Popen([PROGRAM, *words], cwd=site / folder, stdout=subprocess.PIPE, stderr=subprocess.PIPE)


def has_open(process, path):
    assert process.poll() is None, process.communicate()
    try:
        return any(os.readlink(file) == str(path) for file in pathlib.Path(f"/proc/{process.pid}/fd").iterdir())
    except FileNotFoundError:
        return False


def contents(site):
    return {path: path.is_file() and path.read_bytes() for path in site.rglob("*")}


def finish(process):
    output, _ = process.communicate(timeout=60)
    return process.returncode, output


def set_up():
    (TOP / "first").write_text(FIRST)
    (TOP / "rise").write_text(RISE)
    shell('"$PROGRAM" init office/tax/S first --date 2024-03-01 && ln -s S office/tax/link', TOP)


def move_while_all_wait(move):
    """Returns the outcome of each command on each path, and whether any of them changed a file."""
    site = new_site()
    store = site / "office/tax/S"
    lock = os.open(store, os.O_RDONLY)
    fcntl.flock(lock, fcntl.LOCK_EX)
    waiting = {
        (command, folder, path): start(command, site, folder, path)
        for command, (folder, path) in itertools.product(COMMANDS, PATHS)
    }
    for process in waiting.values():
        while not has_open(process, store):
            time.sleep(0.001)

    shell(move, site)
    before = contents(site)
    os.close(lock)
    outcomes = {case: finish(process) for case, process in waiting.items()}
    return outcomes, contents(site) != before


def test_move_stops_commands_that_wait_for_the_flock(move):
    outcomes, is_changed = move_while_all_wait(move)
    wrong = {case: outcome for case, outcome in outcomes.items() if outcome != (3, b"")}
    assert not wrong, f"after `{move}`, {len(wrong)} commands went on: {wrong}"
    assert not is_changed, move


def test_move_that_is_undone_stops_nothing():
    outcomes, _ = move_while_all_wait(THERE_AND_BACK)

    # An init is refused if an amend got in before it.
    assert all(code == 0 for (command, _, _), (code, _) in outcomes.items() if command != INIT), outcomes


def test_restore_while_a_command_waits_for_a_pipe(move, command, folder, path):
    """It hasn't opened the store by then, so it goes on if its path leads to a store in the same place."""
    site = new_site()
    pipe = site / "pipe"
    os.mkfifo(pipe)
    working = os.open(site / folder, os.O_RDONLY)
    process = start(command, site, folder, path, first=pipe, rise=pipe)
    with pipe.open("w") as file:
        shell(move, site)
        before = contents(site)

        # Stet follows a path that has .. in it from where the working folder was at the start.
        base = site / folder if ".." in path else f"/proc/self/fd/{working}"
        leads_to = pathlib.Path(base, path.format(site=site)).resolve()
        file.write(FIRST if command == INIT else RISE)

    os.close(working)
    code, output = finish(process)
    changed = {file for file, _ in contents(site).items() ^ before.items()}
    if leads_to == site / "office/tax/S":
        assert code == 0 and all(leads_to in file.parents for file in changed), (move, command, folder, path)
    else:
        assert (code, output, changed) == (3, b"", set()), (move, command, folder, path, code, changed)


def test_command_that_starts_after_a_move_uses_the_folder_it_is_in():
    site = new_site()
    shell(RESTORE_STORE, site)
    _, output = finish(start(AMEND, site, "old", "."))
    assert output.startswith(b"published")


def main():
    set_up()
    for move in RESTORES + OTHER_MOVES:
        test_move_stops_commands_that_wait_for_the_flock(move)
    test_move_that_is_undone_stops_nothing()
    for move, command, (folder, path) in itertools.product(RESTORES, COMMANDS_WITH_FILES, PATHS):
        test_restore_while_a_command_waits_for_a_pipe(move, command, folder, path)
    test_command_that_starts_after_a_move_uses_the_folder_it_is_in()


main()
