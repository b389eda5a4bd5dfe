"""Runs the built program for the scripts beside this file."""
import os
import subprocess


def command(*arguments):
    return [os.environ["PROGRAM"], *map(str, arguments)]


def run(*arguments):
    """Returns what the program prints. It has to succeed."""
    return subprocess.check_output(command(*arguments), text=True)
