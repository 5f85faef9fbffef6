#!/usr/bin/env python3
"""Pastes a long message for 10,000 people into the built program, takes its offer, and checks the
saved file against counts made with Python's own UTF-16."""
import fcntl, json, os, pty, random, signal, string, struct, termios
from decimal import Decimal

ONE_UNIT, TWO_UNITS = string.ascii_letters + string.digits + " ,.'-\"é", "€[]"
PASTED = "{name}, we’ll meet – as “agreed” with Otieno's crew, €5 each. " * 20
CHEAPER = PASTED.translate(str.maketrans("’–“”", "'-\"\""))


def write_inputs(names):
    with open("carrier.json", "w", encoding="utf-8") as file:
        json.dump({
            "currency": "USD",
            "price_per_part": 0.0079,
            "standard": {"single": 160, "part": 153},
            "unicode": {"single": 70, "part": 67},
            "one_unit": ONE_UNIT,
            "two_units": TWO_UNITS,
        }, file)
    with open("crews.csv", "w", encoding="utf-8") as file:
        file.write("\n".join(["name"] + names))


def compose_and_save():
    child, terminal = pty.fork()
    if child == 0:
        os.execv(os.environ["PROGRAM"], ["textfit", "carrier.json", "crews.csv", "out.json"])
    fcntl.ioctl(terminal, termios.TIOCSWINSZ, struct.pack("4H", 24, 80, 0, 0))

    def wait_for(text):
        shown = b""
        while text not in shown:
            shown += os.read(terminal, 65536)

    wait_for(b"Total")
    os.write(terminal, f"\x1b[200~{PASTED}\x1b[201~\x12\x13".encode())
    wait_for(b"Saved")
    os.write(terminal, b"\x11")
    assert os.waitpid(child, 0)[1] == 0


def check(message, name):
    text, parts = CHEAPER.replace("{name}", name), message["parts"]
    assert (message["name"], message["text"], "".join(parts)) == (name, text, text)
    if set(text) <= set(ONE_UNIT + TWO_UNITS):
        room, units = 153, lambda piece: len(piece) + sum(map(piece.count, TWO_UNITS))
    else:
        room, units = 67, lambda piece: len(piece.encode("utf-16-le")) // 2
    assert all(units(part) <= room for part in parts)
    assert all(units(part + later[0]) > room for part, later in zip(parts, parts[1:]))


signal.alarm(120)
random.seed(1)
letters = string.ascii_lowercase * 3 + "éũ’𠮷"
names = ["N" + "".join(random.choices(letters, k=random.randint(1, 25))) for _ in range(10_000)]
write_inputs(names)
compose_and_save()
with open("out.json", encoding="utf-8") as file:
    saved = json.load(file, parse_float=Decimal)
assert len(saved["messages"]) == len(names)
for message, name in zip(saved["messages"], names):
    check(message, name)
assert saved["total_parts"] == sum(len(message["parts"]) for message in saved["messages"])
assert saved["total_cost"] == Decimal("0.0079") * saved["total_parts"]
