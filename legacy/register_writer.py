"""The older writer of the choir's register, which adds one line at a time.

    python3 register_writer.py REGISTER DATE join NAME SECTION
    python3 register_writer.py REGISTER DATE leave NAME
    python3 register_writer.py REGISTER DATE move NAME SECTION
    python3 register_writer.py REGISTER DATE rename NAME NEW_NAME
    python3 register_writer.py REGISTER DATE rehearsal SECTIONS PIECES [NAME_OF_SINGER_PRESENT ...]
"""
import fcntl
import math
import os
import sys

from register_reader import ABSENT, PRESENT, Register, RegisterError, tidy


class WriterError(Exception):
    pass


def marks_for(text, present):
    """Returns a mark for each position. Whoever isn't present is marked absent, called or not."""
    names = [name for name, _ in Register(text).roster_above(math.inf).positions()]
    present = {tidy(name) for name in present}
    if strangers := present - set(names):
        raise WriterError(f"not on the roster: {', '.join(sorted(strangers))}")
    return "".join(PRESENT if name in present else ABSENT for name in names)


def addition(text, date, kind, *fields):
    """Returns what to add to the register `text`, once the reader has accepted the result."""
    if kind == "rehearsal" and len(fields) >= 2:
        fields = [*fields[:2], marks_for(text, fields[2:])]
    parts = [date, kind, *fields]
    if any(character in part for part in parts for character in "|\r\n"):
        raise WriterError("a field can't have a | or a line break in it")
    if "#" in date:
        raise WriterError(f"{date!r} isn't a date")  # The reader would skip the line as a comment.
    line = " | ".join(parts) + "\n"
    if text and not text.endswith("\n"):
        line = "\n" + line
    Register(text + line).roster_above(math.inf)
    return line


def add_or_undo(file, data):
    """Adds all of `data` or none, since part of a line may be a good line about someone else."""
    size = file.seek(0, os.SEEK_END)
    try:
        while data:
            data = data[file.write(data):]
        os.fsync(file.fileno())
    except BaseException:
        file.truncate(size)
        os.fsync(file.fileno())
        raise


def append(path, date, kind, *fields):
    # A buffer would write what it still held when the file closed, after the undoing.
    with open(path, "a+b", buffering=0) as file:
        # Without the lock, a join could come between reading the roster and writing its marks.
        fcntl.flock(file, fcntl.LOCK_EX)
        file.seek(0)
        add_or_undo(file, addition(file.read().decode(), date, kind, *fields).encode())


if __name__ == "__main__":
    if len(sys.argv) < 5:
        sys.exit(__doc__)
    try:
        append(*sys.argv[1:])
    except (RegisterError, WriterError, OSError, UnicodeError) as error:
        sys.exit(str(error))
