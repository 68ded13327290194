#!/usr/bin/env python3
# Plays with the built program, PROGRAM, on a terminal of 80 by 24 that puts each row through
# FriBidi, an implementation of Unicode's reordering of right-to-left text.
import ctypes
import fcntl
import os
import pty
import re
import select
import struct
import subprocess
import sys
import termios
import unicodedata

try:
    fribidi = ctypes.CDLL("libfribidi.so.0")
except OSError:
    with open(os.environ["SKIP_FILE"], "w") as reason:
        reason.write("FriBidi isn't installed")
    sys.exit(0)

COLUMNS, ROWS = 80, 24
LEFT_TO_RIGHT, BY_FIRST_LETTER = 0x110, 0x40  # FriBidi's directions for a row
DOWN, RIGHT, ESCAPE = "\x1b[B", "\x1b[C", "\x1b"
END_OF_FRAME = b"\x1b[?2026l"

HEBREW = "כלב חתול סוס פרה אריה נמר דוב זאב".split()
ARABIC = "كلب قط حصان بقرة أسد نمر دب ذئب".split()
SHORT_NAMES = [first + second + "ל" for first in "אבגדהוזח" for second in "מנסעפצ"]


def reordered(text, direction):
    """Returns what's seen of the text, from left to right."""
    size = len(text)
    codes, order = (ctypes.c_uint32 * size)(*map(ord, text)), (ctypes.c_int * size)()
    base = ctypes.c_uint32(direction)
    assert fribidi.fribidi_log2vis(codes, size, ctypes.byref(base), None, None, order, None)
    return "".join(text[at] for at in order if unicodedata.category(text[at]) != "Cf")


class Terminal:
    def __init__(self, names, direction):
        with open("list.txt", "w", encoding="utf-8") as file:
            file.write("\n".join(names))
        self.direction = direction
        self.cells = [[" "] * COLUMNS for _ in range(ROWS)]
        self.row = self.column = 0
        self.unread = b""
        self.device, child = pty.openpty()
        fcntl.ioctl(child, termios.TIOCSWINSZ, struct.pack("HHHH", ROWS, COLUMNS, 0, 0))
        self.program = subprocess.Popen(
            [os.environ["PROGRAM"], "list.txt"], stdin=child, stdout=child, start_new_session=True
        )
        os.close(child)
        self.press("", until=" cards")

    def __enter__(self):
        return self

    def __exit__(self, *_):
        self.program.kill()
        self.program.wait()
        os.close(self.device)

    def press(self, keys, until):
        """Waits for a finished frame that matches the pattern `until`."""
        os.write(self.device, keys.encode())
        while True:
            while END_OF_FRAME not in self.unread:
                assert select.select([self.device], [], [], 60)[0], (until, self.seen())
                self.unread += os.read(self.device, 65536)
            frame, self.unread = self.unread.split(END_OF_FRAME, 1)
            self.draw(frame.decode())
            if re.search(until, "\n".join(self.placed())):
                return

    def draw(self, output):
        for numbers, command, char in re.findall(r"\x1b\[([0-?]*)([@-~])|(.)", output):
            if command == "H":
                self.row, self.column = (int(number) - 1 for number in numbers.split(";"))
            elif command == "K":
                start = 0 if numbers == "2" else self.column
                self.cells[self.row][start:] = [" "] * (COLUMNS - start)
            elif char and unicodedata.category(char) == "Cf":
                self.cells[self.row][self.column - 1] += char
            elif char:
                self.cells[self.row][self.column] = char
                self.column += 1

    def placed(self):
        """Returns the rows as the program laid them out."""
        return ["".join(cell[0] for cell in row) for row in self.cells]

    def seen(self):
        return [reordered("".join(row), self.direction) for row in self.cells]

    def expect_in_place(self, names):
        """Each name is in its own cells and reads from the right, and nothing else has moved."""
        expected = "\n".join(self.placed())
        for name in names:
            assert name in expected, (name, expected)
        expected = re.sub("|".join(map(re.escape, names)), lambda name: name[0][::-1], expected)
        assert self.seen() == expected.split("\n"), "\n".join(["", expected] + self.seen())

    def drawer_with(self, name):
        """Returns the number that she sees above this name."""
        for row in self.seen():
            if "╭" in row:
                numbers = re.findall("[1-4]", row)
            if name[::-1] in row:
                return numbers[row.index(name[::-1]) // (COLUMNS // 2)]

    def answer_truly(self, names, choice):
        self.expect_in_place(names)
        self.press("\r", until="Round 1 ·")
        number = 1
        while "I have it." not in "".join(self.seen()):
            self.expect_in_place(names)
            number += 1
            self.press(self.drawer_with(choice), until=f"Round {number} ·|I have it")
        self.press("\r\r", until="You never lied|You lied")
        self.expect_in_place([choice])
        assert "You never lied." in "".join(self.seen())


for direction in LEFT_TO_RIGHT, BY_FIRST_LETTER:
    for names in HEBREW, ARABIC, ["שלום עולם!", "מי שם?", "בוקר טוב", "כן, לא."]:
        with Terminal(names, direction) as terminal:
            terminal.answer_truly(names, names[0])

    with Terminal(SHORT_NAMES, direction) as terminal:
        terminal.answer_truly(SHORT_NAMES, SHORT_NAMES[30])
        terminal.press(RIGHT, until=f"► {SHORT_NAMES[0]}")
        for at, name in enumerate(SHORT_NAMES):
            if at > 0:
                terminal.press(DOWN, until=f"► {name}")
            terminal.expect_in_place(SHORT_NAMES)
            marked = re.search(r"► (\S+)", "".join(terminal.seen()))[1][::-1]
            terminal.press("\r", until="So you say it was")
            terminal.expect_in_place([marked])
            terminal.press(ESCAPE, until="►")
