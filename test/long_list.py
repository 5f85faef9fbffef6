#!/usr/bin/env python3
"""Pastes messages for 10,000 people into the built program, times some keys, takes its offer, and
checks the saved file against counts made with Python's own UTF-16, and the sheet against its CSV."""
import csv, fcntl, io, json, os, pty, random, signal, string, struct, tempfile, termios, time
from decimal import Decimal

ONE_UNIT, TWO_UNITS = string.ascii_letters + string.digits + " ,.'-\"é", "€[]"
CHEAPER = str.maketrans("’–“”", "'-\"\"")

# These are typed after the paste. None is on the screen until then.
KEYS = "QXZ"


def write_inputs(rows):
    with open("carrier.json", "w", encoding="utf-8") as file:
        json.dump({
            "currency": "USD",
            "price_per_part": 0.0079,
            "standard": {"single": 160, "part": 153},
            "unicode": {"single": 70, "part": 67},
            "one_unit": ONE_UNIT,
            "two_units": TWO_UNITS,
        }, file)
    with open("crews.csv", "w", encoding="utf-8") as file:
        file.write("\n".join(",".join(row) for row in rows))


def start(out):
    """Returns a function that presses keys and waits for some text, and one that quits."""
    child, terminal = pty.fork()
    if child == 0:
        os.execv(os.environ["PROGRAM"], ["textfit", "carrier.json", "crews.csv", out])
    fcntl.ioctl(terminal, termios.TIOCSWINSZ, struct.pack("4H", 24, 80, 0, 0))

    def press(keys, until):
        began, shown = time.monotonic(), b""
        os.write(terminal, keys.encode())
        while until.encode() not in shown:
            shown += os.read(terminal, 65536)
        return time.monotonic() - began, shown.decode(errors="replace")

    def finish():
        os.write(terminal, b"\x11")
        assert os.waitpid(child, 0)[1] == 0

    return press, finish


def compose_and_save(pasted, out):
    """Returns the seconds that the quickest key took, which a busy machine affects least."""
    press, finish = start(out)
    press("", until="Total")
    press(f"\x1b[200~{pasted}\x1b[201~", until="")
    seconds = min(press(key, until=key)[0] for key in KEYS)
    press("\x12\x13", until="Saved")
    finish()
    return seconds


def warns_of_sheet_on_reopening(out):
    press, finish = start(out)
    _, screen = press("", until="costliest")
    finish()
    assert "Saved" in screen
    return "sheet" in screen


def check(message, name, text):
    parts = message["parts"]
    assert (message["name"], message["text"], "".join(parts)) == (name, text, text)
    if set(text) <= set(ONE_UNIT + TWO_UNITS):
        room, units = 153, lambda piece: len(piece) + sum(map(piece.count, TWO_UNITS))
    else:
        room, units = 67, lambda piece: len(piece.encode("utf-16-le")) // 2
    assert all(units(part) <= room for part in parts)
    assert all(units(part + later[0]) > room for part, later in zip(parts, parts[1:]))


def check_file(out, names, texts):
    with open(out, encoding="utf-8") as file:
        saved = json.load(file, parse_float=Decimal)
    assert len(saved["messages"]) == len(names)
    for message, name, text in zip(saved["messages"], names, texts):
        check(message, name, text + KEYS)
    assert saved["total_parts"] == sum(len(message["parts"]) for message in saved["messages"])
    assert saved["total_cost"] == Decimal("0.0079") * saved["total_parts"]


def check_sheet(path, phones, texts):
    expected = io.StringIO(newline="")
    rows = [(phone, text + KEYS) for phone, text in zip(phones, texts)]
    csv.writer(expected).writerows([("phone", "message")] + rows)
    with open(path, "rb") as file:
        assert file.read() == expected.getvalue().encode()


def random_name():
    letters = string.ascii_lowercase * 3 + "éũ’𠮷"
    return "N" + "".join(random.choices(letters, k=random.randint(1, 25)))


def long_message(names):
    pasted = "{name}, we’ll meet – as “agreed” with Otieno's crew, €5 each. " * 20
    write_inputs([["name"]] + [[name] for name in names])
    compose_and_save(pasted, "names.json")
    cheaper = pasted.translate(CHEAPER)
    texts = [cheaper.replace("{name}", name) for name in names]
    check_file("names.json", names, texts)
    check_sheet("names.csv", [""] * len(names), texts)
    assert not warns_of_sheet_on_reopening("names.json")

    # Nobody writes to this pipe, so a program that read it would never start.
    os.remove("names.csv")
    os.mkfifo("names.csv")
    assert warns_of_sheet_on_reopening("names.json")


def four_fields_for_200_crews(names, folder):
    crews = [
        (random.choice(["Friday 14 May", "14–15 May", "3 June [or 4]"]),
         random.choice([random_name(), ""]),
         random_name())
        for _ in range(200)
    ]
    phones = [f"+2547{i:08}" for i in range(len(names))]
    rows = [(name, phone, *random.choice(crews)) for name, phone in zip(names, phones)]
    write_inputs([("name", "phone", "Work date", "place", "foreman")] + rows)
    fields = "{name}, come on {work date} to {place|the chief’s camp} and ask {foreman}. "
    rest = ("we’ll meet – as “agreed” with the crew, €5 each. " * 5)[:300 - len(fields)]
    seconds = compose_and_save(fields + rest, f"{folder}/crews.json")
    assert seconds < 0.1, f"a key took {seconds:.3f} s"

    fallback, cheaper = "the chief's camp", rest.translate(CHEAPER)
    texts = [
        f"{name}, come on {date} to {place or fallback} and ask {foreman}. {cheaper}"
        for name, _, date, place, foreman in rows
    ]
    check_file(f"{folder}/crews.json", names, texts)
    check_sheet(f"{folder}/crews.csv", phones, texts)


signal.alarm(120)
random.seed(1)
people = [random_name() for _ in range(10_000)]
long_message(people)

# Only the built program enforces its limits, which have to allow a sheet in any folder.
with tempfile.TemporaryDirectory() as elsewhere:
    four_fields_for_200_crews(people, elsewhere)
