"""Builds demo/filter for the script that imports this, and runs it."""

import os, subprocess, tempfile

folder = tempfile.TemporaryDirectory()
program = os.path.join(folder.name, "filter")
subprocess.run(["stet", "build", "demo/filter/main.stet", "-o", program], check=True)


def run(command, text):
    done = subprocess.run(command, input=text.encode(), capture_output=True)
    assert done.returncode == 0, (command[1:], text[:2000], done.stderr)
    return done.stdout.decode()


def rejoin(name, limit, text):
    return run([program, "rejoin", name, str(limit)], text)


def fold(name, limit, text):
    folded = run([program, "fold", name, str(limit)], text)
    assert all(len(line) <= limit for line in folded.encode().splitlines())
    return folded


def fold_reversibly(name, limit, text):
    """Folds a text, and expects the result to rejoin to what the text does."""
    folded = fold(name, limit, text)
    assert rejoin(name, limit, folded) == rejoin(name, limit, text)
    return folded
