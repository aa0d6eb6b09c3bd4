"""Runs the built clean_ppm on small files. Its path is the first argument, and sample_dive is beside it."""

import hashlib
import itertools
import os
import struct
import subprocess
import sys
import tempfile
import unittest
from pathlib import Path

PROGRAM = os.path.abspath(sys.argv.pop(1))
os.umask(0o022)
HEADING = "left,top,right,bottom,area,roundness\n"
LONG_HEADING = "left,top,right,bottom,area,roundness,outcome\n"


def picture(pixel_at, width=121, height=121, max_value=255):
    """Returns a PGM file if each pixel is a level, or a PPM file if it's a tuple of three."""
    pixels = [pixel_at(x, y) for y in range(height) for x in range(width)]
    magic, samples = ("P6", list(itertools.chain(*pixels))) if isinstance(pixels[0], tuple) else ("P5", pixels)
    header = f"{magic}\n{width} {height}\n{max_value}\n".encode()
    return header + (bytes(samples) if max_value == 255 else struct.pack(f">{len(samples)}H", *samples))


def in_disc(x, y, radius=5, centre_x=60):
    return (x - centre_x) ** 2 + (y - 60) ** 2 <= radius**2


def small_picture(water, dot=None, max_value=255):
    """Returns a file of 30 x 20 pixels, which may have a dot of 3 x 3."""
    return picture(lambda x, y: dot if dot and 10 <= x < 13 and 8 <= y < 11 else water, 30, 20, max_value)


def fish_at(x, y):
    """A spotted fish takes up every column from 68 on."""
    return 220 if in_disc(x, y, 4, centre_x=95) else 10 if x >= 68 else 60


def fish_mask(sample=1, max_value=65535, **size):
    return picture(lambda x, y: sample if x >= 68 else 0, max_value=max_value, **size)


WATER = small_picture(0x40)
DOTTED = small_picture(0x40, 0xF0)
FISH = picture(lambda x, y: 220 if in_disc(x, y) else fish_at(x, y))

# Its 40,000 changes are more than a pipe holds.
CLOUD = picture(lambda x, y: 0xF0 if x % 10 < 2 and y % 10 < 2 else 0x40, 2000, 2000)
NO_CLOUD = CLOUD.replace(b"\xf0", b"\x40")


def files_in(folder):
    return {path.name: path.read_bytes() for path in folder.iterdir()}


class CleanPpm(unittest.TestCase):
    def new_folder(self, **files):
        folder = tempfile.TemporaryDirectory()
        self.addCleanup(folder.cleanup)
        for name, contents in files.items():
            Path(folder.name, name).write_bytes(contents)
        return Path(folder.name)

    def run_in(self, folder, *arguments):
        return subprocess.run([PROGRAM, *arguments], cwd=folder, capture_output=True, text=True, timeout=60)

    def start_on_cloud(self, folder):
        """Returns a process that has begun to write "out", and can't finish until its list is read."""
        process = subprocess.Popen([PROGRAM, "cloud", "out"], cwd=folder, stdout=subprocess.PIPE)
        self.addCleanup(process.kill)
        self.assertEqual(process.stdout.readline().decode(), HEADING)
        return process

    def run_on(self, contents, *arguments, name="in"):
        """Returns the finished process, and the files that it left."""
        folder = self.new_folder(**{name: contents})
        return self.run_in(folder, *arguments), files_in(folder)

    def test_each_kind_of_file_is_cleaned(self):
        for max_value, water, dot in [
            (255, 0x40, 0xF0),
            (65535, 0x40FE, 0xF001),
            (255, (0x05, 0x40, 0x70), (0xF0,) * 3),
            (65535, (0x05FE, 0x40FD, 0x70FC), (0xF001,) * 3),
        ]:
            process, files = self.run_on(small_picture(water, dot, max_value), "in", "out")
            self.assertEqual((process.returncode, process.stdout), (0, HEADING + "7,5,16,14,9,78\n"))
            self.assertEqual(files["out"], small_picture(water, max_value=max_value))

    def test_the_sample_dive_is_cleaned_as_in_the_readme(self):
        folder = self.new_folder()
        subprocess.run([Path(PROGRAM).with_name("sample_dive"), "dive"], cwd=folder, check=True, timeout=60)
        printed = self.run_in(folder, *"--protect 380 380 1060 620 dive out".split()).stdout
        self.assertTrue(printed.startswith(HEADING + "402,0,417,8,26,67\n1169,0,1187,18,49,77\n"))
        self.assertEqual(len(printed.splitlines()), 1 + 345)

        # Only a change that's meant to alter the sample, the list or the fills may alter these.
        contents = {**files_in(folder), "list": printed.encode()}
        digests = {name: hashlib.sha256(data).hexdigest()[:16] for name, data in contents.items()}
        self.assertEqual(digests, {"dive": "7febe76fb732d856", "list": "bf7a1836b86a6a3d", "out": "b0a18667371029d9"})

    def test_a_file_with_a_comment_is_cleaned_in_place(self):
        _, files = self.run_on(DOTTED.replace(b"P5\n", b"P5\n# dive 12\n"), "in", "in")
        self.assertEqual(files, {"in": WATER})

    def test_a_header_may_be_all_on_one_line(self):
        _, files = self.run_on(DOTTED.replace(b"\n", b" ", 2), "in", "in")
        self.assertEqual(files, {"in": WATER})

    def test_the_input_survives_whatever_its_name(self):
        process, files = self.run_on(DOTTED, "out.partial", "out", name="out.partial")
        self.assertEqual((process.returncode, files), (0, {"out.partial": DOTTED, "out": WATER}))

    def test_no_file_but_the_output_changes(self):
        # Each killed run leaves its scratch file, so the next one finds that name in use.
        folder = self.new_folder(cloud=CLOUD, dotted=DOTTED, other=b"another photograph")
        for is_link in [False, True, False]:
            before = files_in(folder)
            process = self.start_on_cloud(folder)
            process.kill()
            process.communicate()
            (scratch,) = files_in(folder).keys() - before.keys()
            if is_link:
                (folder / scratch).unlink()
                (folder / scratch).symlink_to("other")

            before = files_in(folder)
            self.assertEqual(self.run_in(folder, "dotted", "out").returncode, 0)
            self.assertTrue(files_in(folder) == {**before, "out": WATER})

    def test_two_runs_at_once_each_write_a_whole_photograph(self):
        folder = self.new_folder(cloud=CLOUD, dotted=DOTTED)
        slow = self.start_on_cloud(folder)
        self.assertEqual(self.run_in(folder, "dotted", "out").returncode, 0)
        self.assertTrue((folder / "out").read_bytes() == WATER)

        slow.communicate(timeout=60)
        self.assertEqual(slow.returncode, 0)
        self.assertTrue(files_in(folder) == {"cloud": CLOUD, "dotted": DOTTED, "out": NO_CLOUD})

    def test_a_second_picture_in_the_file_is_not_lost(self):
        process, files = self.run_on(DOTTED + WATER, "in", "in")
        self.assertEqual((process.returncode, files), (1, {"in": DOTTED + WATER}))

    def test_a_file_is_refused_unless_all_of_it_is_cleaned(self):
        # Each sample of this water is a space, which mustn't pass for blanks after the picture.
        for (max_value, pixel), line_end, rest in itertools.product(
            [(255, 0x20), (65535, 0x2020), (255, (0x20,) * 3), (65535, (0x2020,) * 3)],
            [b"\n", b"\r", b"\r\n"],
            [b"", b"\n", b" \r\n", b"\0", b"\n" + WATER],
        ):
            water = small_picture(pixel, max_value=max_value)
            contents = water.replace(b"\n", line_end) + rest
            process, files = self.run_on(contents, "in", "in")
            if line_end != b"\r\n" and not rest.strip():
                self.assertEqual((process.returncode, files), (0, {"in": water}))
            else:
                self.assertEqual((process.returncode, files), (1, {"in": contents}))

    def test_a_private_photograph_stays_private(self):
        folder = self.new_folder(dive=DOTTED)
        (folder / "dive").chmod(0o600)
        self.run_in(folder, "dive", "dive")
        self.assertEqual((files_in(folder), (folder / "dive").stat().st_mode & 0o777), ({"dive": WATER}, 0o600))

    def test_a_write_protected_original_is_only_cleaned_into_a_new_file(self):
        before = {"dive": DOTTED, "other": b"another photograph"}
        folder = self.new_folder(**before)
        (folder / "dive").chmod(0o444)
        (folder / "other").chmod(0o400)
        for out in before:
            process = self.run_in(folder, "dive", out)
            self.assertEqual((process.returncode, process.stderr), (1, f"clean_ppm: {out} is write-protected\n"))
            self.assertEqual(files_in(folder), before)

        self.assertEqual(self.run_in(folder, "dive", "new").returncode, 0)
        self.assertEqual(files_in(folder), {**before, "new": WATER})

    def test_an_output_is_replaced_just_if_somebody_may_write_it(self):
        # Any change to the folder, even one that's undone, would move its time on from 0.
        for mode in [*range(0o1000), 0o7555]:
            folder = self.new_folder(dive=DOTTED, out=b"an original")
            (folder / "out").chmod(mode)
            os.utime(folder, (0, 0))
            process = self.run_in(folder, "dive", "out")
            outcome = (process.returncode, folder.stat().st_mtime == 0, (folder / "out").stat().st_size)
            self.assertEqual(outcome, (0, False, len(WATER)) if mode & 0o222 else (1, True, 11), oct(mode))

    def test_the_output_keeps_its_kind_and_its_permissions(self):
        def file_with(mode):
            return lambda path: (path.touch(), path.chmod(mode))

        for make, exit_code in [
            *[(file_with(mode), 0) for mode in [0o600, 0o640, 0o666, 0o755]],
            (file_with(0o400), 1),
            (lambda path: path.symlink_to("in"), 1),
            (lambda path: path.symlink_to("missing"), 1),
            (os.mkfifo, 1),
            (os.mkdir, 1),
        ]:
            folder = self.new_folder(**{"in": DOTTED})
            make(folder / "out")
            mode = (folder / "out").lstat().st_mode
            process = self.run_in(folder, "in", "out")
            self.assertEqual((process.returncode, (folder / "out").lstat().st_mode), (exit_code, mode))
            self.assertEqual((sorted(os.listdir(folder)), (folder / "in").read_bytes()), (["in", "out"], DOTTED))

    def test_nothing_is_written_if_the_list_of_changes_cant_be(self):
        for redirection in [">&-", "<&- >&-", "<&- >&- 2>&-", ">/dev/full"]:
            folder = self.new_folder(dive=DOTTED)
            command = ["sh", "-c", f'"$0" dive dive {redirection}', PROGRAM]
            process = subprocess.run(command, cwd=folder, capture_output=True)
            self.assertEqual((process.returncode, files_in(folder)), (1, {"dive": DOTTED}))

    def test_options_keep_the_dot(self):
        for options in ["--protect 15 0 30 6", "--max-size 2", "--min-area 10", "--min-roundness 79", "--min-contrast 200"]:
            process, files = self.run_on(DOTTED, *options.split(), "in", "out")
            self.assertEqual((process.stdout, files["out"]), (HEADING, DOTTED))

    def test_explain_adds_what_was_left_and_writes_the_same_picture(self):
        def stays(x, y):
            return 30 <= x < 50 and y in (90, 91) or x in (20, 21) and y == 20

        photo = picture(lambda x, y: 220 if stays(x, y) or in_disc(x, y) else 60, height=400)
        cleaned = picture(lambda x, y: 220 if stays(x, y) else 60, height=400)
        explained = LONG_HEADING + "50,50,71,71,81,85,filled\n30,90,50,92,40,12,long\n"
        for arguments, printed in [
            ("in out", HEADING + "50,50,71,71,81,85\n"),
            ("--explain in out", explained),
            ("--explain in out --explain", explained),
        ]:
            process, files = self.run_on(photo, *arguments.split())
            self.assertEqual((process.returncode, process.stdout), (0, printed))
            self.assertTrue(files == {"in": photo, "out": cleaned})

    def test_explain_prints_a_rows_specks_before_its_other_blobs(self):
        photo = picture(lambda x, y: 220 if in_disc(x, y) or x < 20 and y in (10, 50) else 60)
        process, _ = self.run_on(photo, "--explain", "in", "out")
        lines = "0,10,20,11,20,6,long\n50,50,71,71,81,85,filled\n0,50,20,51,20,6,long\n"
        self.assertEqual(process.stdout, LONG_HEADING + lines)

    def test_explain_names_each_reason(self):
        speck = picture(lambda x, y: 220 if in_disc(x, y) else 60)
        mask = picture(lambda x, y: not (52 <= y <= 68 and x <= 68))
        for reason, photo, options in [
            ("large", speck, "--max-size 10"),
            ("long", speck, "--min-roundness 86"),
            ("crowded", speck, "--mask mask"),
            ("faint", picture(lambda x, y: 85 if in_disc(x, y) else 72 if in_disc(x, y, 16) else 60), ""),
            ("rough", picture(lambda x, y: 220 if in_disc(x, y) else 70 if (x + y) % 2 else 50), ""),
            ("red", picture(lambda x, y: (220,) * 3 if in_disc(x, y) else (90, 60, 50)), ""),
            ("protected", speck, "--protect 50 50 51 51"),
            ("dark", picture(lambda x, y: 220 if in_disc(x, y) else 10 if in_disc(x, y, 9) else 60), ""),
        ]:
            process = self.run_in(self.new_folder(dive=photo, mask=mask), "--explain", *options.split(), "dive", "out")
            self.assertEqual((process.returncode, process.stdout), (0, f"{LONG_HEADING}55,55,66,66,81,85,{reason}\n"))

    def test_a_dark_fish_is_not_erased_with_its_spot(self):
        photo = picture(lambda x, y: 220 if in_disc(x, y, 6) else 10 if in_disc(x, y, 11) else 60)
        process, files = self.run_on(photo, "--explain", "in", "out")
        self.assertEqual((process.returncode, process.stdout), (0, LONG_HEADING + "54,54,67,67,113,85,dark\n"))
        self.assertTrue(files["out"] == photo)

    def test_a_bad_file_writes_nothing(self):
        for contents, problem in [
            (b"", "isn't a binary PPM or PGM file"),
            (DOTTED[:-1], "is cut short"),
            (b"P6 4000000000 4000000000 255\n", "is cut short"),
            (b"P5 1 1 255\r", "is cut short"),
            (DOTTED + WATER, "has more in it than one picture"),
            (DOTTED.replace(b"\n", b"\r\n"), "has a header that ends in CR LF"),
            (b"P5 0 1 255\n", "has a damaged header"),
            (b"P5 1 1 4095\nab", "has to have 8 or 16 bits in a sample"),
        ]:
            process, files = self.run_on(contents, "in", "out")
            self.assertEqual((process.returncode, process.stderr), (1, f"clean_ppm: in {problem}\n"))
            self.assertEqual(files, {"in": contents})

    def test_a_pipe_is_refused(self):
        folder = self.new_folder()
        process = subprocess.run([PROGRAM, "/dev/stdin", "out"], cwd=folder, input=DOTTED, capture_output=True, timeout=60)
        self.assertEqual((process.returncode, files_in(folder)), (1, {}))

    def test_any_sample_but_0_masks_its_pixel(self):
        samples = [(0x0001, 65535), (0x0100, 65535), (0x8080, 65535), (0x01, 255), (0xFF, 255)]
        for (sample, max_value), out in itertools.product(samples, ["out", "fish"]):
            before = {"fish": FISH, "mask": fish_mask(sample, max_value)}
            folder = self.new_folder(**before)
            process = self.run_in(folder, "--mask", "mask", "fish", out)
            self.assertEqual((process.returncode, process.stdout), (0, HEADING + "50,50,71,71,81,85\n"))
            self.assertTrue(files_in(folder) == {**before, out: picture(fish_at)})

    def test_a_mask_has_one_sample_for_each_pixel_of_a_colour_photograph(self):
        water, dot = (0x05FE, 0x40FD, 0x70FC), (0xF001,) * 3
        for sample, expected in [(0, None), (1, dot)]:
            folder = self.new_folder(dive=small_picture(water, dot, 65535), mask=small_picture(0, sample))
            self.assertEqual(self.run_in(folder, "dive", "out", "--mask", "mask").returncode, 0)
            self.assertEqual((folder / "out").read_bytes(), small_picture(water, expected, 65535))

    def expect_mask_refused(self, folder, mask, out, problem):
        before = files_in(folder)
        process = self.run_in(folder, "--mask", mask, "fish", out)
        self.assertEqual((process.returncode, process.stdout, process.stderr), (1, "", f"clean_ppm: {mask} {problem}\n"))
        self.assertTrue(files_in(folder) == before)

    def test_a_bad_mask_changes_no_file(self):
        for mask, problem in [
            (picture(lambda x, y: (0, 0, 0)), "is in colour, and a mask has to be gray"),
            (fish_mask(height=120), "is 121 by 120, and the photograph is 121 by 121"),
            (fish_mask(height=122), "is 121 by 122, and the photograph is 121 by 121"),
            (fish_mask(width=120), "is 120 by 121, and the photograph is 121 by 121"),
            (b"", "isn't a binary PPM or PGM file"),
            (fish_mask()[:-1], "is cut short"),
            (fish_mask() * 2, "has more in it than one picture"),
            (fish_mask().replace(b"65535", b"1"), "has to have 8 or 16 bits in a sample"),
        ]:
            self.expect_mask_refused(self.new_folder(fish=FISH, mask=mask, out=WATER), "mask", "out", problem)
        self.expect_mask_refused(self.new_folder(fish=FISH), "out.partial", "out", "can't be opened")

    def test_the_mask_is_not_overwritten_by_any_of_its_names(self):
        folder = self.new_folder(fish=FISH, mask=fish_mask())
        (folder / "link").symlink_to("mask")
        os.link(folder / "mask", folder / "twin")
        for mask, out in [("mask", "mask"), ("mask", "./mask"), ("link", "mask"), ("mask", "twin"), ("fish", "fish")]:
            self.expect_mask_refused(folder, mask, out, "is both the mask and the output")

    def test_a_second_mask_or_one_with_no_file_is_a_bad_argument(self):
        for arguments in [
            ["--mask", "in", "--mask", "in", "in", "out"],
            ["in", "out", "--mask"],
            ["--mask", "in", "out"],
            ["--mask", "", "in", "out"],
            ["--mask", "--mask", "in", "out"],
        ]:
            process, files = self.run_on(DOTTED, *arguments)
            self.assertEqual((process.returncode, files), (2, {"in": DOTTED}))

    def test_bad_arguments_write_nothing(self):
        for arguments in ["in", "--max-size 0 in out", "--protect 5 5 5 9 in out", "in out --max-size", "--x in out"]:
            process, files = self.run_on(DOTTED, *arguments.split())
            self.assertEqual((process.returncode, files), (2, {"in": DOTTED}))

    def test_a_bad_setting_or_rectangle_is_named(self):
        for options, message in [
            ("--min-area -1", "min_area is -1, and has to be from 0 to "),
            ("--max-size 1001", "max_size is 1001, and has to be from 1 to 1000\n"),
            ("--max-redness 256", "max_redness is 256, and has to be from 0 to 255\n"),
            ("--protect 9 9 3 3", "the protected rectangle 9, 9, 3, 3 has to have "),
            (
                "--protect 9 9 3 3 --max-redness -1 --min-roundness 101",
                "min_roundness is 101, and has to be from 0 to 100\n",
            ),
        ]:
            process, files = self.run_on(DOTTED, *options.split(), "in", "out")
            self.assertEqual((process.returncode, files), (2, {"in": DOTTED}))
            self.assertTrue(process.stderr.startswith("clean_ppm: " + message), process.stderr)


unittest.main()
