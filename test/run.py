#!/usr/bin/env python3
"""Types into the built program, $PROGRAM, on a pseudo-terminal, and checks what it exports."""
import csv
import fcntl
import math
import os
import pathlib
import pty
import random
import struct
import subprocess
import termios
import time

HARBOR = pathlib.Path(__file__).resolve().parent.parent / "samples" / "harbor.asc"


def start(map_file, folder):
    keyboard, terminal = pty.openpty()
    fcntl.ioctl(terminal, termios.TIOCSWINSZ, struct.pack("4H", 24, 80, 0, 0))
    command = [os.environ["PROGRAM"], map_file, folder]
    program = subprocess.Popen(command, stdin=terminal, stdout=terminal, stderr=terminal)
    os.close(terminal)

    screen = b""
    while b"quit" not in screen:
        screen += os.read(keyboard, 4096)

    return program, keyboard


def finish(program, keyboard, keys):
    """Types the keys, and returns the exit code and what was printed after the screen closed."""
    os.write(keyboard, keys.encode())
    output = b""
    try:
        while piece := os.read(keyboard, 4096):
            output += piece
    except OSError:
        pass  # On Linux, this is how a read says that the program has closed the terminal.

    os.close(keyboard)
    return program.wait(), output.split(b"\x1b[?1049l")[-1].decode()


def sketch(map_file, folder, keys):
    exit_code, printed = finish(*start(map_file, folder), keys + "eq")
    assert exit_code == 0, printed


def read_table(path):
    with open(path) as file:
        return list(csv.DictReader(file))


def read_grid(path):
    with open(path) as file:
        return [float(word) for line in file.readlines()[6:] for word in line.split()]


def largest_low_spot(folder):
    spot = read_table(f"{folder}/low-spots.csv")[0]
    return spot["low_spot"], spot["level"]


def leaks_in(folder):
    rows = read_table(f"{folder}/leaks.csv")
    return [(row["what"], row["height"], int(row["column"]), int(row["row"])) for row in rows]


def check_readme_example():
    """Each step is a run of its own, so this also resumes a saved sketch."""
    sketch(HARBOR, "tour", "sg26 29\r\r")
    assert largest_low_spot("tour") == ("ground", "1.900")
    assert read_grid("tour/flood-levels.asc")[29 * 48 + 26] == 1.2

    sketch(HARBOR, "tour", "g11 22\rlg10 29\r g11 36\r\r3.5 3 3.5\r")
    assert largest_low_spot("tour") == ("levee 1", "3.000")

    sketch(HARBOR, "tour", "g8 29\rcg13 29\r\r\r")
    assert read_grid("tour/flood-levels.asc")[29 * 48 + 26] == 1.1  # the higher mouth

    sketch(HARBOR, "tour", "g26 29\r\r}}k\r")
    assert leaks_in("tour") == [("culvert 1", "1.100", 13, 29)]

    sketch(HARBOR, "tour", "g26 29\r\r}}k\r}")
    assert leaks_in("tour") == [("culvert 1", "1.100", 13, 29), ("levee 1", "3.000", 10, 29)]

    sketch(HARBOR, "tour", "g26 29\r\r}}}k\x1b[B\rp3.5\r")
    assert leaks_in("tour") == [("culvert 1", "1.100", 13, 29)]


def check_readme_example_in_one_run():
    levee, culvert = "g11 22\rlg10 29\r g11 36\r\r3.5 3 3.5\r", "g8 29\rcg13 29\r\r\r"
    sketch(HARBOR, "example", "sg26 29\r\r" + levee + culvert + "}}}k\x1b[B\rp3.5\ro\x1b")
    assert leaks_in("example") == [("culvert 1", "1.100", 13, 29)]
    assert read_grid("example/edited.asc")[29 * 48 + 10] == 3.5


def check_raising_a_leak():
    """The list goes to the levee's bend, in a tile of 2 by 2 cells."""
    levee = "g11 22\rlg10 29\r g11 36\r\r3.5 3 3.5\r"
    sketch(HARBOR, "raised", f"sg26 29\r\r{levee}w3\rk\rp3.5\r")
    assert read_grid("raised/flood-levels.asc")[29 * 48 + 26] == 3.5
    assert leaks_in("raised") == []


def check_links_to_the_map():
    """A save follows a link, so a file in the folder could be the map under another name."""
    original = HARBOR.read_bytes()
    for name, reason in [("edited.asc", "overwrite the map"), ("sketch.json", "can't read")]:
        folder = pathlib.Path(f"linked-{name}")
        folder.mkdir()
        (folder / "map.asc").write_bytes(original)
        (folder / name).symlink_to("map.asc")
        command = [os.environ["PROGRAM"], folder / "map.asc", folder]
        run = subprocess.run(command, capture_output=True, text=True, timeout=60)
        assert run.returncode == 1 and reason in run.stderr, run.stderr
        assert (folder / "map.asc").read_bytes() == original


def check_moved_folder():
    """The lock stays with a folder that's moved, so a second run can begin under the old name."""
    saved = pathlib.Path("work/sketch.json")
    program, keyboard = start(HARBOR, "work")
    os.write(keyboard, b"s")
    deadline = time.monotonic() + 60
    while not saved.exists():
        assert time.monotonic() < deadline
        time.sleep(0.05)

    os.rename("work", "work.old")
    assert finish(*start(HARBOR, "work"), "g11 22\rlg11 36\r\r3.5\rq") == (0, "")
    theirs = saved.read_bytes()
    exit_code, printed = finish(program, keyboard, "g0 3\rseq")
    assert exit_code == 1 and printed.count('"column"') == 2, printed
    assert "the export failed: another sketch" in printed, printed
    assert saved.read_bytes() == theirs and os.listdir("work") == ["sketch.json"]


def check_failed_export():
    os.makedirs("blocked/low-spots.csv")
    exit_code, printed = finish(*start(HARBOR, "blocked"), "seq")
    assert exit_code == 1 and "the export failed" in printed, printed
    os.rmdir("blocked/low-spots.csv")
    assert finish(*start(HARBOR, "blocked"), "eq") == (0, "")


def write_rough_coast(path, size):
    noise = random.Random(1)
    with open(path, "w") as file:
        file.write(f"ncols {size}\nnrows {size}\nxllcorner 0\nyllcorner 0\ncellsize 5\n")
        for row in range(size):
            heights = (
                8 * column / size - 4 + math.sin(column / 37) * math.cos(row / 51) + noise.random()
                for column in range(size)
            )
            file.write(" ".join(f"{height:.3f}" for height in heights) + "\n")


def reached(surface, size, sea_level, crosses_corners):
    """Lets a sea run from the northwest corner, and returns the cells that it gets to."""
    steps = [(-1, 0), (1, 0), (0, -1), (0, 1)]
    if crosses_corners:
        steps += [(-1, -1), (-1, 1), (1, -1), (1, 1)]

    wet, edge = {0}, [0]
    while edge:
        row, column = divmod(edge.pop(), size)
        for south, east in steps:
            cell = (row + south) * size + column + east
            is_on_map = 0 <= row + south < size and 0 <= column + east < size
            if is_on_map and cell not in wet and surface[cell] <= sea_level:
                wet.add(cell)
                edge.append(cell)

    return wet


def check_large_map():
    size = 1000
    write_rough_coast("rough.asc", size)
    sketch("rough.asc", "rough", "g0 0\rsg100 0\rlg400 999\r\r2.5\rg500 500\r\r")
    surface, levels = read_grid("rough/edited.asc"), read_grid("rough/flood-levels.asc")
    for sea_level in [2.499, 2.5]:
        wet = {cell for cell, level in enumerate(levels) if level <= sea_level}
        assert wet == reached(surface, size, sea_level, crosses_corners=False)

    # The exported levee also holds in a model whose water moves across corners.
    assert all(cell % size < 400 for cell in reached(surface, size, 2.499, crosses_corners=True))
    assert largest_low_spot("rough") == ("levee 1", "2.500")


def check_large_map_leaks():
    """This goes on from the last check, with a sea that's over the levee."""
    size, sea_level, town = 1000, 3.5, 500 * 1000 + 500
    sketch("rough.asc", "rough", f"g500 500\r\rw{sea_level}\rk\r")
    surface = read_grid("rough/edited.asc")
    cells = [row * size + column for _, _, column, row in leaks_in("rough")]
    closed = surface.copy()
    for cell in cells:
        closed[cell] = sea_level + 1

    assert len(cells) >= size
    assert town not in reached(closed, size, sea_level, crosses_corners=False)
    for cell in [cells[0], cells[len(cells) // 2], cells[-1]]:
        one_open = closed.copy()
        one_open[cell] = surface[cell]
        assert town in reached(one_open, size, surface[cell], crosses_corners=False)


def check_large_map_raise():
    """This raises the middle of the slanted levee, which has to stay on its cells."""
    point = 500 * 1000 + 250
    surface, levels = read_grid("rough/edited.asc"), read_grid("rough/flood-levels.asc")
    sketch("rough.asc", "rough", "g250 500\rp4\r")
    raised = read_grid("rough/edited.asc")
    assert raised[point] == 4
    assert all(now == was or was == 2.5 < now for was, now in zip(surface, raised))
    assert all(was <= now for was, now in zip(levels, read_grid("rough/flood-levels.asc")))


check_readme_example()
check_readme_example_in_one_run()
check_raising_a_leak()
check_links_to_the_map()
check_moved_folder()
check_failed_export()
check_large_map()
check_large_map_leaks()
check_large_map_raise()
