"""Runs and times the built program for the scripts beside this file."""
import os
import subprocess

SIZE = 500_000  # The words in each long text.


def run(files, *arguments):
    """Writes the files, which map names to texts, and returns a run's output and processor time."""
    for name, text in files.items():
        with open(name, "w", encoding="utf-8") as file:
            file.write(text)
    before = os.times().children_user
    command = [os.environ["PROGRAM"], *arguments]
    output = subprocess.run(command, check=True, capture_output=True, encoding="utf-8", timeout=50).stdout
    return output, os.times().children_user - before


def check_time(job, taken, usual):
    """A job may take ten times as long as an ordinary one did, so that a slow machine passes too."""
    limit = 10 * max(usual, 0.1)
    assert taken <= limit, f"{job} took {taken:.1f} s, and the limit is {limit:.1f} s"
