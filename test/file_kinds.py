#!/usr/bin/env python3
"""Puts each kind of thing that a folder can hold among the prices, and runs the built program, $PROGRAM."""
import os
import pathlib
import shutil
import socket
import tempfile
import unittest

from helpers import desk

SAMPLE = pathlib.Path(__file__).resolve().parent.parent / "testdata"
FEED = "2027-01-07-feed.csv"


def make_file(path):
    pathlib.Path(path).write_text("security,price,haircut_bp\nACME,51.00,2500\n")


def make_socket(path):
    with socket.socket(socket.AF_UNIX) as listener:
        listener.bind(path)


def link_to(make):
    def make_link(path):
        make(path + ".target")
        os.symlink(os.path.basename(path) + ".target", path)
    return make_link


NOT_FILES = {
    "pipe": os.mkfifo,
    "socket": make_socket,
    "folder": os.mkdir,
    "link to a device": lambda path: os.symlink(os.devnull, path),
}
NOT_FILES.update({f"link to a {kind}": link_to(make) for kind, make in NOT_FILES.items()})


def run_with(make, name):
    """Values the sample pledge, with one more thing in the folder of prices."""
    folder = os.path.relpath(tempfile.mkdtemp(dir="."))
    shutil.copytree(SAMPLE / "prices", folder, dirs_exist_ok=True)
    make(os.path.join(folder, name))
    return desk.run(folder=SAMPLE, prices=folder, timeout=15)


class FileKinds(unittest.TestCase):
    def test_a_file_or_a_link_to_one_is_read(self):
        for make in [make_file, link_to(make_file), link_to(link_to(make_file))]:
            self.assertRegex(run_with(make, FEED).stdout, r"\nACME .* the price files disagree about it\n")

    def test_anything_else_is_refused_by_name(self):
        for kind, make in NOT_FILES.items():
            with self.subTest(kind):
                done = run_with(make, FEED)
                self.assertEqual((done.returncode, done.stdout), (2, ""))
                self.assertIn(f"'{FEED}': it isn't an ordinary file", done.stderr)

    def test_what_another_day_has_is_ignored(self):
        for kind, make in NOT_FILES.items():
            with self.subTest(kind):
                self.assertIn("2,903,904.59\n", run_with(make, "2027-01-06-feed.csv").stdout)


unittest.main()
