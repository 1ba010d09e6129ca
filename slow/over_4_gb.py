#!/usr/bin/env python3
"""A zip of over 4 GB, with a video of over 4 GB, and a photo that starts beyond that.

It needs 9 GB of disk. Run it in an empty folder, with the built program's path in PROGRAM.
"""
import hashlib
import os
import random
import re
import resource
import shutil
import subprocess
import zipfile

EXPORT = "".join(f"13/03/2021, 18:00 - Ann: {name} (file attached)\n" for name in ["VID-1.mp4", "IMG-1.jpg"])
piece = random.Random(1).randbytes(1_000_000)

for method in [zipfile.ZIP_STORED, zipfile.ZIP_DEFLATED]:
    os.mkdir("drop")
    video = hashlib.sha256()
    with zipfile.ZipFile("drop/ann.zip", "w", method, compresslevel=0) as packer:
        with packer.open("VID-1.mp4", "w", force_zip64=True) as member:
            for _ in range(4400):
                member.write(piece)
                video.update(piece)
        packer.writestr("chat.txt", EXPORT)
        packer.writestr("IMG-1.jpg", piece)

    subprocess.run([os.environ["PROGRAM"], "drop", "history", "--once", "--settle", "0s"], check=True)
    assert resource.getrusage(resource.RUSAGE_CHILDREN).ru_maxrss * 1024 < 100_000_000
    copies = re.findall(r"<a href='(media/.*?)'", open("history/index.html").read())
    hashes = [hashlib.file_digest(open(f"history/{copy}", "rb"), "sha256").digest() for copy in copies]
    assert hashes == [video.digest(), hashlib.sha256(piece).digest()]
    for folder in ["drop", "history"]:
        shutil.rmtree(folder)
