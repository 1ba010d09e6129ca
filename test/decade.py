#!/usr/bin/env python3
"""Gives the built program a busy decade of chat, from six phones, and compares its page with the truth."""
import html
import os
import random
import re
import subprocess
from datetime import datetime, timedelta

SIZE = 200_000
PEOPLE = ["Ann", "Bob", "Mum", "Dad", "Gran", "Zoë"]
STOCK = ["ok", "Yes", "Thanks!", "Good morning", "😂", "Happy birthday!"]
WORDS = "are you coming to lunch on Sunday we saw the new baby and it rained all day love".split()
rng = random.Random(1)

# Each message is (time in UTC, sender, text, whether it's a photo).
chat, now = [], datetime(2016, 1, 13)
for _ in range(SIZE):
    now += timedelta(seconds=rng.choice([1, 5, 20, 40, 90, 300, 1200, 11000]))
    kind = rng.random()
    words = " ".join(rng.choices(WORDS, k=rng.randint(2, 12))) + rng.choice([""] * 9 + ["\nP.S. bring <cake>"])
    text = "" if kind < 0.1 else rng.choice(STOCK) if kind < 0.4 else words
    chat.append((now, rng.choice(PEOPLE), text, kind < 0.1))


def zone(hours, summer=((1, 1), (1, 1))):
    return lambda t: t + timedelta(hours=hours + (summer[0] <= (t.month, t.day) < summer[1]))


london = zone(0, ((3, 28), (10, 28)))
new_york = zone(-5, ((3, 10), (11, 4)))

# Each phone has a clock, a format, and the part of the chat that it saw, in hundredths.
PHONES = [
    (london, "%d/%m/%Y, %H:%M - ", 0, 40),
    (zone(5.5), "%d/%m/%y, %I:%M %p - ", 70, 100),
    (new_york, "[%m/%d/%y, %I:%M:%S\u202f%p] ", 30, 75),
    (zone(13), "[%d.%m.%y, %H:%M:%S] ", 10, 90),
    (zone(-7 + 7 / 60), "%Y-%m-%d %H:%M - ", 50, 100),
    (london, "[%d/%m/%Y, %H:%M:%S] ", 0, 100),
]

photos = 0
for phone, (clock, stamp, start, end) in enumerate(PHONES):
    os.makedirs(f"drop/{phone}")
    with open(f"drop/{phone}/chat.txt", "w", encoding="utf-8") as export:
        for at in range(SIZE * start // 100, SIZE * end // 100):
            time, sender, text, is_photo = chat[at]
            if is_photo and phone == 2:
                text = f"\u200e<attached: {at}-PHOTO.jpg>"
                if at % 10 == 0:
                    photos += 1
                    with open(f"drop/{phone}/{at}-PHOTO.jpg", "w") as photo:
                        photo.write(str(at))
            elif is_photo:
                text = "<Media omitted>"
            # Every phone has the same nicknames, for different people.
            nickname = PEOPLE[(PEOPLE.index(sender) + phone) % len(PEOPLE)]
            export.write(f"{clock(time).strftime(stamp)}{nickname}: {text}\n")


def run():
    subprocess.run([os.environ["PROGRAM"], "drop", "history", "--once", "--settle", "0s"], check=True)
    return open("history/index.html", encoding="utf-8").read()


def messages_on(page):
    return re.findall(r"<p><time>(.*?)</time> <b[^>]*>(.*?)</b> (.*?)</p>", page, re.S)


page = run()
shown = messages_on(page)
assert len(shown) == SIZE, len(shown)
assert "<aside>" not in page and page.count("<img") == photos
for at, ((time, sender, text, is_photo), (clock, name, body)) in enumerate(zip(chat, shown)):
    assert name == sender, (at, name, sender)
    if copy := re.search(r"<img src='(.*?)'", body):
        assert open(f"history/{copy[1]}").read() == str(at), at
    elif not is_photo:
        assert html.unescape(body) == text, (at, body, text)
    if at < SIZE * 40 // 100:
        assert clock == london(time).strftime("%H:%M"), (at, clock)

# A long list of names, in which everybody takes the next person's, changes just the senders.
next_person = dict(zip(PEOPLE, PEOPLE[1:] + PEOPLE[:1]))
with open("drop/names.txt", "w", encoding="utf-8") as names:
    names.writelines(f"+44 {number} = Stranger {number}\n" for number in range(100_000))
    names.writelines(f"{name} = {other}\n" for name, other in next_person.items())

renamed = run()
assert messages_on(renamed) == [(clock, next_person[name], body) for clock, name, body in shown]
assert re.findall(r">(\w+) is shown as (\w+)\.<", renamed) == list(next_person.items())

os.remove("drop/names.txt")
assert run() == page
