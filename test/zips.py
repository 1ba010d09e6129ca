#!/usr/bin/env python3
"""Gives the built program zips that another program wrote, and one of a gigabyte."""
import hashlib
import io
import os
import random
import re
import shutil
import subprocess
import time
import zipfile

COMMAND = [os.environ["PROGRAM"], "drop", "history", "--once", "--settle", "0s"]
ANN = """\
13/03/2021, 18:00 - Ann: Who's coming to lunch?
13/03/2021, 18:05 - Ann: Anybody there
13/03/2021, 18:06 - Ann: Bring chairs please
13/03/2021, 18:07 - Ann: IMG-1.jpg (file attached)
"""
rng = random.Random(1)
PHOTO = rng.randbytes(100_000)
ANNS_FILES = [("chat.txt", ANN.encode()), ("IMG-1.jpg", PHOTO)]


class Pipe(io.FileIO):
    """Since this can't go back, zipfile puts each file's sizes after its data."""

    def seek(self, *_):
        raise OSError


def start_again():
    for folder in ["drop", "history"]:
        shutil.rmtree(folder, ignore_errors=True)
    os.mkdir("drop")


def drop_zip(files, method=zipfile.ZIP_DEFLATED, sink=io.FileIO, is_64_bit=False, level=None):
    """Each file's contents are bytes, or pieces of them."""
    start_again()
    with sink("drop/ann.zip", "w") as out, zipfile.ZipFile(out, "w", method, compresslevel=level) as packer:
        for name, contents in files:
            with packer.open(name, "w", force_zip64=is_64_bit) as member:
                for piece in [contents] if isinstance(contents, bytes) else contents:
                    member.write(piece)


def page():
    return open("history/index.html", encoding="utf-8").read()


def check_taken():
    subprocess.run(COMMAND, check=True)
    assert page().count("<time>") == 4 and "as in ann.zip/chat.txt." in page()
    [copy] = os.listdir("history/media")
    assert f"<img src='media/{copy}'" in page() and open(f"history/media/{copy}", "rb").read() == PHOTO


def check_refused(reason):
    result = subprocess.run(COMMAND, capture_output=True, text=True)
    assert result.returncode == 1 and f"ann.zip: refused, since {reason}" in result.stderr, result
    assert "<time>" not in page() and not os.listdir("history/media")
    assert os.listdir("drop") == ["ann.zip"] and not os.path.exists("IMG-2.jpg")


for method in [zipfile.ZIP_DEFLATED, zipfile.ZIP_STORED]:
    for sink in [io.FileIO, Pipe]:
        for is_64_bit in [False, True]:
            drop_zip(ANNS_FILES + [("notes.pdf", b"%PDF"), ("empty", b"")], method, sink, is_64_bit)
            check_taken()

drop_zip([(f"{number}.jpg", b"") for number in range(70_000)] + ANNS_FILES, zipfile.ZIP_STORED)
check_taken()

drop_zip(ANNS_FILES, zipfile.ZIP_BZIP2)
check_refused("a file in it is neither stored nor deflated")
drop_zip(ANNS_FILES + [("../IMG-2.jpg", PHOTO)])
check_refused("it has a path that")
drop_zip(ANNS_FILES + [("big.bin", [bytes(1_000_000)] * 200)])
check_refused("it would unpack to over")
drop_zip(ANNS_FILES + [("big.bin", [bytes(1_000_000)] * 99)])
check_taken()

# Years of photos. Random bytes can't be made smaller, so deflate's level 0 only saves time.
sizes = {f"IMG-{number}.jpg": 500_000 for number in range(1000)} | {"VID-1.mp4": 500_000_000}
hashes = {name: hashlib.sha256() for name in sizes}


def pieces_of(name):
    for _ in range(sizes[name] // 500_000):
        piece = rng.randbytes(500_000)
        hashes[name].update(piece)
        yield piece


def digest(path):
    with open(path, "rb") as file:
        return hashlib.file_digest(file, "sha256").hexdigest()


def run_and_count():
    """Returns the most memory that the program has while it runs, and how many bytes it reads."""
    process, memory = subprocess.Popen(COMMAND), 0
    while not os.waitid(os.P_PID, process.pid, os.WEXITED | os.WNOWAIT | os.WNOHANG):
        if peak := re.search(r"VmHWM:\s*(\d+)", open(f"/proc/{process.pid}/status").read()):
            memory = int(peak[1]) * 1024
        time.sleep(0.01)
    read = int(re.search(r"rchar: (\d+)", open(f"/proc/{process.pid}/io").read())[1])
    assert process.wait() == 0
    return memory, read


def history_files():
    return sorted(f"{folder}/{name}" for folder, _, names in os.walk("history") for name in names)


export = "".join(f"13/03/2021, 18:00 - Ann: {name} (file attached)\n" for name in sizes)
drop_zip([("chat.txt", export.encode())] + [(name, pieces_of(name)) for name in sizes], level=0)
memory, _ = run_and_count()
assert 0 < memory < 100_000_000, memory
whole_page, whole_files = page(), history_files()
copies = re.findall(r"<a href='(media/.*?)'", whole_page)
assert [digest(f"history/{copy}") for copy in copies] == [hashes[name].hexdigest() for name in sizes]

_, read = run_and_count()
assert read < 5_000_000 and page() == whole_page, read

shutil.rmtree("history")
process = subprocess.Popen(COMMAND)
while process.poll() is None and len(history_files()) < 500:
    time.sleep(0.01)
process.kill()
assert process.wait() == -9
subprocess.run(COMMAND, check=True)
assert page() == whole_page and history_files() == whole_files
start_again()
