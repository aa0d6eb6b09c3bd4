"""Runs the built clean_ppm on small files. Its path is the first argument."""

import os
import subprocess
import sys
import tempfile
import unittest
from pathlib import Path

PROGRAM = os.path.abspath(sys.argv.pop(1))
HEADING = "left,top,right,bottom,area,roundness\n"


def picture(magic, max_value, water, dot=None):
    """Returns a file of 30 x 20 pixels, which may have a dot of 3 x 3."""
    pixels = (dot if dot and 10 <= x < 13 and 8 <= y < 11 else water for y in range(20) for x in range(30))
    return f"{magic}\n30 20\n{max_value}\n".encode() + b"".join(pixels)


WATER = picture("P5", 255, b"\x40")
DOTTED = picture("P5", 255, b"\x40", b"\xf0")


class CleanPpm(unittest.TestCase):
    def run_on(self, contents, *arguments, name="in"):
        """Returns the finished process, and the files that it left."""
        with tempfile.TemporaryDirectory() as folder:
            Path(folder, name).write_bytes(contents)
            process = subprocess.run([PROGRAM, *arguments], cwd=folder, capture_output=True, text=True)
            return process, {path.name: path.read_bytes() for path in Path(folder).iterdir()}

    def test_each_kind_of_file_is_cleaned(self):
        for magic, max_value, water, dot in [
            ("P5", 255, b"\x40", b"\xf0"),
            ("P5", 65535, b"\x40\xfe", b"\xf0\x01"),
            ("P6", 255, b"\x05\x40\x70", b"\xf0" * 3),
            ("P6", 65535, b"\x05\xfe\x40\xfd\x70\xfc", b"\xf0\x01" * 3),
        ]:
            process, files = self.run_on(picture(magic, max_value, water, dot), "in", "out")
            self.assertEqual((process.returncode, process.stdout), (0, HEADING + "7,5,16,14,9,78\n"))
            self.assertEqual(files["out"], picture(magic, max_value, water))

    def test_a_file_with_a_comment_is_cleaned_in_place(self):
        _, files = self.run_on(DOTTED.replace(b"P5\n", b"P5\n# dive 12\n"), "in", "in")
        self.assertEqual(files, {"in": WATER})

    def test_the_input_survives_whatever_its_name(self):
        process, files = self.run_on(DOTTED, "out.partial", "out", name="out.partial")
        self.assertEqual((process.returncode, files), (0, {"out.partial": DOTTED, "out": WATER}))

    def test_options_keep_the_dot(self):
        for options in ["--protect 15 0 30 6", "--max-size 2", "--min-area 10", "--min-roundness 79", "--min-contrast 200"]:
            process, files = self.run_on(DOTTED, *options.split(), "in", "out")
            self.assertEqual((process.stdout, files["out"]), (HEADING, DOTTED))

    def test_a_bad_file_writes_nothing(self):
        for contents, problem in [
            (b"", "isn't a binary PPM or PGM file"),
            (DOTTED[:-1], "is cut short"),
            (b"P6 4000000000 4000000000 255\n", "is cut short"),
            (b"P5 0 1 255\n", "has a damaged header"),
            (b"P5 1 1 4095\nab", "has to have 8 or 16 bits in a sample"),
        ]:
            process, files = self.run_on(contents, "in", "out")
            self.assertEqual((process.returncode, process.stderr), (1, f"clean_ppm: in {problem}\n"))
            self.assertEqual(files, {"in": contents})

    def test_bad_arguments_write_nothing(self):
        for arguments in ["in", "--max-size 0 in out", "--protect 5 5 5 9 in out", "in out --max-size", "--x in out"]:
            process, files = self.run_on(DOTTED, *arguments.split())
            self.assertEqual((process.returncode, files), (2, {"in": DOTTED}))


unittest.main()
