#!/usr/bin/env python3
"""Runs the built program on random designs, and compares all it writes with a slow, plain loom.

The pictures are decoded by Python's zlib, and the instructions are followed as a weaver would.
"""
import itertools
import math
import os
import random
import re
import shutil
import struct
import subprocess
import zlib
from collections import Counter
from fractions import Fraction
from pathlib import Path
from types import SimpleNamespace

YARNS = {"red": "c81e28", "blue": "1428a0", "fùnfun": "f0f0e6", "gold": "e3aa2e"}
PINK, CELL = "ff1fb4", 12


def cycled(items, size):
    return list(itertools.islice(itertools.cycle(items), size))


def sequence(atom, depth, suffix=lambda text, items: (text, items)):
    """Returns the text of a random sequence, and what it expands to."""
    if depth == 0:
        return suffix(*atom())
    a, xs = sequence(atom, depth - 1, suffix)
    b, ys = sequence(atom, random.randrange(depth), suffix)
    n = random.randint(1, 4)
    return suffix(*random.choice([
        (f"{a} {b}", xs + ys),
        (f"{b} {a}", ys + xs),
        (f"({a})*{n} {b}", xs * n + ys),
        (f"mirror({a} {b})", xs + ys + (xs + ys)[::-1]),
        (f"pivot({a} {b})", xs + ys + (xs + ys)[-2::-1]),
        (f"point({a} {b})", xs + ys + (xs + ys)[-2:0:-1]),
        (f"reverse({a} {b})", (xs + ys)[::-1]),
        (f"interleave(({a})*2, fill({b}, 2))",
         [item for pair in zip(xs * 2, itertools.cycle(cycled(ys, 2))) for item in pair]),
    ]))


def with_offsets(text, pieces):
    """Follows some strips with up to three offsets and repeats."""
    count = random.choice([0, 0, 1, 1, 3])
    if count and " " in text:
        text = f"({text})"
    for by in random.choices([0, 1, -5, 17, 1000, None], k=count):
        text += "*2" if by is None else f"@{by}"
        pieces = pieces * 2 if by is None else [(name, offset + by) for name, offset in pieces]
    return text, pieces


def random_strip(name):
    def yarn():
        color = random.choice(list(YARNS))
        return color, [color]

    def frame():
        first, last = random.choice(frames), random.choice(frames)
        if random.randrange(4):
            return str(first), [first]
        return f"{first}..{last}", [*range(first, last), *range(first, last, -1), last]

    def lift():
        lifted = random.sample(sorted(set(threading)), random.randint(0, len(set(threading))))
        return f"[{' '.join(map(str, lifted))}]", [frozenset(lifted)]

    frames = random.choice([range(1, 5), range(8, 12)])
    threading_text, threading = sequence(frame, random.randint(1, 3))
    warp_text, warp = sequence(yarn, 2)
    weft_text, weft = sequence(yarn, 2)
    lifts_text, lifts = sequence(lift, random.randint(0, 3))
    width, limit = len(threading) * random.randint(1, 3), random.randint(1, 5)
    text = f"""let {name}_lifts = {lifts_text}
        strip {name} {{
          warp = fill({warp_text}, {width})
          threading = {threading_text}
          weft = {weft_text}
          lifts = {name}_lifts
          longest_span = {limit}
        }}\n"""
    return SimpleNamespace(name=name, text=text, warp=cycled(warp, width), weft=weft, lifts=lifts,
                           threading=cycled(threading, width), limit=limit)


def weave(warp, threading, passes):
    return [[color if frame in lift else weft for color, frame in zip(warp, threading)]
            for weft, lift in passes]


def missed_edges(threading, passes, side, catches_by_hand):
    """The passes after which the weft turns back short of the edge thread.

    The shuttle starts beside threading[side], which is 0 or -1. The lifts only take it round an edge
    thread if it goes out on one side of that thread, and comes back on the other.
    """
    for number, ((_, out), (_, back)) in enumerate(zip(passes, passes[1:]), 1):
        side = -1 - side
        if (threading[side] in out) == (threading[side] in back) and not catches_by_hand:
            yield number


def sew(pieces):
    return [sum(rows, []) for rows in zip(*pieces)]


def turned_round(cloth):
    return [row[::-1] for row in cloth[::-1]]


def read_png(path):
    data, at, chunks = Path(path).read_bytes(), 8, {}
    assert data[:8] == b"\x89PNG\r\n\x1a\n"
    while at < len(data):
        size, kind = struct.unpack_from(">I4s", data, at)
        end = at + 8 + size
        assert struct.unpack_from(">I", data, end)[0] == zlib.crc32(data[at + 4:end])
        chunks[kind] = chunks.get(kind, b"") + data[at + 8:end]
        at = end + 4
    width, height, *form = struct.unpack(">II5B", chunks[b"IHDR"])
    raw, stride, rows = zlib.decompress(chunks[b"IDAT"]), 1 + 3 * width, []
    assert form == [8, 2, 0, 0, 0] and kind == b"IEND" and len(raw) == stride * height
    for at in range(0, len(raw), stride):
        line = raw[at + 1:at + stride]
        assert raw[at] == 0 or (raw[at] == 2 and not any(line))
        rows.append(rows[-1] if raw[at] == 2 else line)
    return rows


def read_table(text, read_line):
    rows = []
    for line in text.splitlines():
        if start := re.fullmatch(r"    (\d+)(?:-(\d+))? +(\d+)  (.*)", line):
            rows.append((int(start[1]), int(start[2] or start[1]), int(start[3]), read_line(start[4])))
        elif line.startswith(" " * 12):
            rows[-1][3].extend(read_line(line.strip()))
    items = []
    for first, last, times, unit in rows:
        assert (first, last) == (len(items) + 1, len(items) + times * len(unit))
        items += unit * times
    return items


def read_warps(lines):
    """The length, marks and turns of each warp, from lines of its numbers, length, turns and load."""
    warps = []
    for first, last, length, turns, load in lines:
        marks = [mark for count, mark in map(str.split, load.split(" + ")) for _ in range(int(count))]
        assert int(first) == len(warps) + 1 and first != last
        assert not warps or warps[-1][1] != marks
        warps += [(Fraction(length) * 100, marks, turns)] * (int(last or first) - len(warps))
    return warps


def wind(cm, turn):
    """Turns the mill, if there is one, until the warp is long enough. Returns its length and turns."""
    if turn is None:
        return cm, ""
    turns = len(range(0, cm, turn))
    return turns * turn, " (1 turn)" if turns == 1 else f" ({turns} turns)"


def plan_warps(marks, piece_cm, waste, longest, turn):
    """Tries one warp, then two, and so on, until the pieces fit when they're dealt round."""
    waiting = sorted(marks, key=marks.index)
    for count in range(1, len(marks) + 1):
        sizes = [len(waiting[at::count]) for at in range(count)]
        wound = [wind(size * piece_cm + waste, turn) for size in sizes]
        if longest is None or all(length <= longest for length, _ in wound):
            return [(length, [waiting.pop(0) for _ in range(size)], turns)
                    for size, (length, turns) in zip(sizes, wound)]


def follow_instructions(sheet):
    """Returns the cloths that they make, the centimeters of each yarn that they wind, and the warps.

    A cloth is listed as it's seen, from the far end and from the left. It can be turned round, but
    never mirrored.
    """
    def colors(line):
        return [name for count, name in re.findall(r"(\d+) (\w+)", line) for _ in range(int(count))]

    def passes(line):
        return [(run.split()[0], set(map(int, lift.split())))
                for run in line.split(", ") for lift in re.findall(r"\[(.*?)\]", run)]

    weaving, sewing = sheet.split("\nSEWING\n")
    hand = re.search(r"[Tt]hreads [\w ]*from (?:the|your) (left|right)", weaving)[1]
    catches_by_hand = re.search(r"every pass, take the weft round the edge thread, by hand", weaving)
    woven, wound, warps = {}, dict.fromkeys(YARNS, 0), {}
    for section in weaving.split("\nSTRIP ")[1:]:
        head, warp_table, threading_table, *pieces = section.split("\n\n")
        warp = read_table(warp_table, colors)
        threading = read_table(threading_table, lambda line: list(map(int, line.split())))
        counts = re.findall(r"[Ww]ind (\d+) thread", head)
        assert {*map(int, counts)} == {len(warp)} == {len(threading)}
        to_weave = [mark for count, mark in re.findall(r"Weave (\d+) .* marked (.*)\.", section)
                    for _ in range(int(count))]
        on_loom = read_warps(re.findall(
            r"For (?:each of warps (?=\d+-)|warp )(\d+)(?:-(\d+))?, .* each ([\d.]+) m long(.*), and weave (.*)\.", head))
        on_loom += [(Fraction(length) * 100, to_weave, turns)
                    for length, turns in re.findall(r"Wind .* each ([\d.]+) m long(.*), for", head)]
        assert Counter(to_weave) == Counter(mark for _, marks, _ in on_loom for mark in marks)
        warps[head.split()[0]] = on_loom
        for color in warp:
            wound[color] += sum(length for length, _, _ in on_loom)
        if hand == "right":
            warp, threading = warp[::-1], threading[::-1]
        for piece in pieces:
            table = read_table(piece, passes)
            copies, mark = re.search(r"Weave (\d+) .* marked (.*)\.", piece).groups()
            times, extra = re.search(r"table (\d+) times?(?:.* pass (\d+))?", piece).groups()
            made = table * int(times) + table[:int(extra or 0)]
            for side in 0, -1:
                assert not any(missed_edges(threading, made, side, catches_by_hand))
            rows = weave(warp, threading, made)
            woven[mark] = [rows[::-1]] * int(copies)  # The first pass is nearest the weaver.
    to_sew = re.match(r"  Sew (\d+) cloths?\.\n", sewing)
    cloths = [[woven[mark].pop() for mark in re.findall(r"\d+\. (.*)", sewing)]
              for _ in range(int(to_sew[1]) if to_sew else 1)]
    assert not any(woven.values()) and "from the left" in sewing
    if re.search("starts .*away from you", sewing):
        cloths = [map(turned_round, laid) for laid in cloths]
    return list(map(sew, cloths)), wound, warps


def runs(line):
    start = 0
    for is_lifted, run in itertools.groupby(line):
        length = len(list(run))
        yield start, length, is_lifted
        start += length


def loose_spans(strip):
    """Lays out three repeats, and keeps the warp spans that start in the middle one."""
    repeat = len(strip.lifts)
    for frame in set(strip.threading):
        for start, length, is_lifted in runs([frame in lift for lift in strip.lifts * 3]):
            subject = strip.name, f"warp on frame {frame}", "face" if is_lifted else "back"
            if length == 3 * repeat:
                yield *subject, "never"
            elif repeat <= start < 2 * repeat and length > strip.limit:
                yield *subject, f"{start - repeat + 1}-{start - repeat + length}"
    for lift in set(strip.lifts):
        name = f"weft of lift [{' '.join(map(str, sorted(lift)))}]"
        for start, length, is_lifted in runs([frame in lift for frame in strip.threading]):
            subject = strip.name, name, "back" if is_lifted else "face"
            if length == len(strip.threading):
                yield *subject, "never"
            elif length > strip.limit:
                yield *subject, f"{start + 1}-{start + length}"


def warned_spans(summary):
    for strip, thread, side, rest in re.findall(r"warning: (\w+): the (.*) is .* (face|back)(.*)", summary):
        for where in re.findall(r"\d+-\d+", rest) or ["never"]:
            yield strip, thread, side, where


def mark_lines(warning, strips, pieces):
    """Weaves each mark from a repeat before its start, and looks for spans like those of the warning."""
    listed = re.match(r"  warning: (\w+): the warp on frame (\d+) is loose on the (\w+) for (\d+)", warning)
    for name, offset in dict.fromkeys(pieces):
        if listed and name == listed[1] and offset:
            lifts, repeat = strips[name].lifts, len(strips[name].lifts)
            thread = [int(listed[2]) in lifts[(row + offset) % repeat] for row in range(-repeat, 2 * repeat)]
            yield f"    in {name}@{offset}: " + ", ".join(
                f"{start - repeat + 1}-{start - repeat + length}" for start, length, is_lifted in runs(thread)
                if repeat <= start < 2 * repeat and (length, is_lifted) == (int(listed[4]), listed[3] == "face"))


def drift_lines(strips):
    """Weaves to the end of the longer of weft and lifts, and sees whether the other ends there too."""
    for strip in strips:
        wefts, lifts = len(strip.weft), len(strip.lifts)
        longer = max(wefts, lifts)
        if (cycled(range(wefts), longer)[-1], cycled(range(lifts), longer)[-1]) != (wefts - 1, lifts - 1):
            yield f"weave: {strip.name} has {wefts:,} passes of weft and {lifts:,} of lifts, so they drift apart"


def is_loose(line, limit):
    return [length > limit or length == len(line) for _, length, _ in runs(line) for _ in range(length)]


def close_up(strip):
    """Each crossing's color, the thread on top, and its mark, which is solid on a loose top thread."""
    height = max(48, 2 * len(strip.weft), 2 * len(strip.lifts))
    repeat = len(strip.lifts)
    loose_warp = {frame: is_loose([frame in lift for lift in strip.lifts * 3], strip.limit)[repeat:]
                  for frame in set(strip.threading)}
    for row, (weft, lift) in enumerate(zip(cycled(strip.weft, height), cycled(strip.lifts, height))):
        loose_weft = is_loose([frame in lift for frame in strip.threading], strip.limit)
        for warp, frame, is_weft_loose in zip(strip.warp, strip.threading, loose_weft):
            loose = {"warp": loose_warp[frame][row % repeat], "weft": is_weft_loose}
            color, top = (warp, "warp") if frame in lift else (weft, "weft")
            yield YARNS[color], top, top if loose[top] else "dot" if any(loose.values()) else None


def read_close_up(path, threads):
    """Reads the same from the picture, where a thread is darker along its two sides."""
    rows = read_png(path)
    assert len(rows[0]) == 3 * CELL * threads and len(rows) % CELL == 0
    for top, left in itertools.product(range(0, len(rows), CELL), range(0, CELL * threads, CELL)):
        def pixel(x, y):
            return rows[top + y][3 * (left + x):3 * (left + x + 1)].hex()

        color = pixel(3, 3)
        on_top = {(True, False): "warp", (False, True): "weft"}[pixel(3, 0) == color, pixel(0, 3) == color]
        marks = pixel(6, 0) == PINK, pixel(0, 6) == PINK, pixel(6, 6) == PINK
        yield color, on_top, {(True, False, True): "warp", (False, True, True): "weft",
                              (False, False, True): "dot", (False, False, False): None}[marks]


def figures(text, before):
    """The numbers that follow some words on a line, in their last digit's units, or none if it's missing."""
    line = re.search(rf"^ *{before}(.*)", text, re.M)
    return line and list(map(int, re.findall(r"\d+", re.sub("[,.]", "", line[1]))))


def millimeters(count, per_cm):
    return math.floor(Fraction(10 * count, per_cm) + Fraction(1, 2))


def written(cm):
    return f"{cm // 100} m" if cm % 100 == 0 else f"{cm} cm"


def random_order(piece_cm, waste):
    """Its copies and its longest warp, either of which may be left out."""
    spare = random.choice([0, 1, piece_cm - 1])
    return (random.choice([None, 1, 2, 3, 7, 12]),
            random.choice([None, *(pieces * piece_cm + waste + spare for pieces in (1, 2, 3, 5, 8))]))


def random_supply():
    """Its cone, its price and its stock."""
    return (random.choice([1, 2, 7, 300, 250_000]), random.choice([0, 1, 4200]),
            random.choice([0, 1, 500, random.randrange(100_000)]))


def random_design(lengths, may_order, has_mill):
    """Its settings, and the `pieces` that its layout comes to, each a strip's name and an offset."""
    def piece():
        name = random.choice("ab")
        return name, [(name, 0)]

    strips = {name: random_strip(name) for name in "ab"}
    layout, pieces = sequence(piece, random.randint(0, 2), with_offsets)
    length, zoom = random.choice(lengths), random.randint(1, 2)
    across, along = random.randint(2, 5), random.randint(2, 5)
    take_up, waste = random.randint(0, 30), random.randint(0, 60)
    stretch = Fraction(100 + take_up, 100)
    piece_cm = math.ceil(length * stretch / along)
    copies, longest = random_order(piece_cm, waste) if may_order else (None, None)
    turn = random.choice([1, 2, 7, 25, 100, piece_cm, piece_cm + waste, longest or 300]) if has_mill else None
    supplies = {yarn: random_supply() for yarn in YARNS} if may_order and random.randrange(3) else {}
    return SimpleNamespace(
        strips=strips, used=[strips[name] for name in dict.fromkeys(name for name, _ in pieces)],
        layout=layout, pieces=pieces, length=length, zoom=zoom, across=across, along=along,
        take_up=take_up, waste=waste, stretch=stretch, piece_cm=piece_cm, turn=turn, supplies=supplies,
        is_order=bool(copies or longest), has_copies=bool(copies), copies=copies or 1, longest=longest)


def source_of(design):
    optional = ((f"mill_turn = {written(design.turn)}\n" if design.turn else "")
                + (f"copies = {design.copies}\n" if design.has_copies else "")
                + (f"longest_warp = {written(design.longest)}\n" if design.longest else ""))
    cm, spare_passes = divmod(design.length, design.along)
    length = f"{design.length} passes" if spare_passes else f"{cm} cm"
    return (
        "".join(f"yarn {name} = #{color}\n" for name, color in YARNS.items())
        + "".join(strip.text for strip in design.strips.values())
        + "".join(f"supply {yarn} {{\ncone = {written(cone)}\nprice = {price}\nstock = {written(stock)}\n}}\n"
                  for yarn, (cone, price, stock) in reversed(design.supplies.items()))
        + f"""cloth {{
          {optional}strips = {design.layout}
          length = {length}
          threads_per_cm = {design.across}
          passes_per_cm = {design.along}
          take_up = {design.take_up}%
          loom_waste = {design.waste} cm
        }}""")


def run_program(design):
    Path("design").write_text(source_of(design), "utf-8")
    shutil.rmtree("out", ignore_errors=True)
    command = [os.environ["PROGRAM"], "design", "out", "--zoom", str(design.zoom)]
    return subprocess.run(command, capture_output=True, encoding="utf-8")


def laid_out(design):
    """Each piece's strip, and the weft and the lift of each of its passes."""
    for name, offset in design.pieces:
        strip = design.strips[name]
        yield strip, [(strip.weft[row % len(strip.weft)], strip.lifts[row % len(strip.lifts)])
                      for row in range(offset, offset + design.length)]


def plan_order(design):
    """The warps of each strip, by its name."""
    marks = {}
    for name, offset in design.pieces * design.copies:
        marks.setdefault(name, []).append(f"{name}@{offset}" if offset else name)
    return {name: plan_warps(marks[name], design.piece_cm, design.waste, design.longest, design.turn)
            for name in marks}


def yarn_needs(design, laid, planned):
    """Each yarn's row in YARN: its threads, passes, warp, weft and total."""
    needs = {}
    for yarn in YARNS:
        threads = design.copies * sum(strip.warp.count(yarn) for strip, _ in laid)
        widths = [len(strip.warp) for strip, passes in laid for weft, _ in passes if weft == yarn]
        warp = sum(s.warp.count(yarn) * length for s in design.used for length, _, _ in planned[s.name])
        ends = sum(s.warp.count(yarn) * len(planned[s.name]) for s in design.used)
        assert design.turn or warp == threads * design.piece_cm + design.waste * ends
        weft = design.copies * math.ceil(sum(widths) * design.stretch / design.across)
        needs[yarn] = [threads, design.copies * len(widths), warp, weft, warp + weft]
    return needs


def without_commas(text):
    return re.sub(r"(?<=\d),(?=\d)", "", text)


def check_refusal(run):
    assert (run.returncode, run.stdout) == (1, "") and "longest_warp is too short" in run.stderr
    assert not os.path.exists("out")


def check_sections(design, sections, sheet):
    """The right sections are printed, and the instructions begin with all but TO BUY."""
    assert list(sections) == [
        "CLOTH", *["ORDER"] * design.is_order, "YARN,", *["TO"] * bool(design.supplies), "LOOSE"]
    for_weavers = [section for heading, section in sections.items() if heading != "TO"]
    assert sheet.startswith("\n\n".join(for_weavers) + "\nWEAVING\n")


def check_size(design, summary, cloth):
    width = len(cloth[0])
    assert [figures(line, "") for line in summary.splitlines()[1:4]] == [
        [len(design.pieces)],
        [millimeters(width, design.across), width],
        [millimeters(design.length, design.along), design.length]]


def check_picture(design, cloth):
    across, along = design.across, design.along
    scale = design.zoom * max(across, along)
    columns = [x * across // scale for x in range(math.ceil(len(cloth[0]) * scale / across))]
    rows = [bytes.fromhex("".join(YARNS[row[column]] for column in columns)) for row in cloth]
    assert read_png("out/cloth.png") == [
        rows[y * along // scale] for y in range(math.ceil(design.length * scale / along))]


def check_close_ups(design, sheet):
    assert set(os.listdir("out")) == {
        "cloth.png", "instructions.txt", *(f"strip-{strip.name}.png" for strip in design.used)}
    for strip in design.used:
        named = re.search(rf"^STRIP {strip.name}\n  Its close-up is (.*)\.$", sheet, re.M)
        assert named and named[1] == f"strip-{strip.name}.png"
        assert list(read_close_up(f"out/{named[1]}", len(strip.warp))) == list(close_up(strip))


def check_instructions(design, sheet, cloth, planned, needs):
    """Following them makes the cloth, on the planned warps, from the warp in YARN."""
    assert ("  Sew " in sheet) == design.is_order != ("  Wind " in sheet)
    cloths, wound, warps = follow_instructions(sheet)
    assert len(cloths) == design.copies and all(cloth in (made, turned_round(made)) for made in cloths)
    assert list(warps.items()) == list(planned.items())
    assert wound == {yarn: warp for yarn, (_, _, warp, _, _) in needs.items()}

    for section in sheet.split("\nSTRIP ")[1:]:
        name = section.split()[0]
        width = millimeters(len(design.strips[name].warp), design.across)
        assert design.is_order or figures(section, "Wind")[-1] == sum(name == each for each, _ in design.pieces)
        assert figures(section, "Set") == [design.across, width]
        assert figures(section, "Beat") == [design.along]
        assert set(re.findall(r"pieces? of (\d+)", section)) == {str(design.length)}


def check_order(design, section, planned):
    _, totals, *lines = section.splitlines()
    assert figures(totals, "") == [design.copies, design.copies * len(design.pieces)]
    listed = [re.fullmatch(r"  (\w+) warps? (\d+)(?:-(\d+))?: ([\d.]+) m(.*), for (.*)", without_commas(line))
              for line in lines]
    assert list(planned.items()) == [(name, read_warps(line.groups()[1:] for line in alike))
                                     for name, alike in itertools.groupby(listed, lambda line: line[1])]


def check_yarn(design, summary, needs):
    assert figures(summary, "YARN") == [design.take_up, design.waste]
    for yarn, need in needs.items():
        threads, passes, *_ = need
        assert figures(summary, f"{yarn} ") == (need if threads or passes else None)
    assert figures(summary, "all yarns") == list(map(sum, zip(*needs.values())))


def check_buying(table, needed, supplies):
    """Takes a cone off the shelf for as long as a yarn is short."""
    rows = []
    for yarn, cm in needed.items():
        cone, price, stock = supplies[yarn]
        cones = len(range(stock, cm, cone))
        rows.append([cm, stock, cones, stock + cones * cone - cm, cones * price])
    rows.append(list(map(sum, zip(*rows))))
    lines = table.splitlines()[2:]
    assert [figures(line, yarn) for line, yarn in zip(lines, [*needed, "all yarns"])] == rows
    assert len(lines) == len(rows)


def check_warnings(design, summary, section):
    assert sorted(warned_spans(summary)) == sorted(span for strip in design.used for span in loose_spans(strip))
    lines = section.splitlines()
    assert lines == [each for line in lines if not line.startswith("    ")
                     for each in [line, *mark_lines(line, design.strips, design.pieces)]]
    for strip in design.used:
        assert figures(summary, f"{strip.name}: none") == (None if any(loose_spans(strip)) else [strip.limit])

    for name, kind, line in re.findall(r"warning: (\w+): the (\w+) .* for (.*)", summary):
        size, repeat = int(line.split()[0]), len(design.strips[name].lifts)
        ranges = [(int(first), int(last)) for first, last in re.findall(r"(\d+)-(\d+)", line)]
        assert all(last - first + 1 == size for first, last in ranges)
        crosses = kind == "warp" and any(last > repeat for _, last in ranges)
        assert re.findall(r"join after pass (\d+)", line) == ([str(repeat)] if crosses else [])


def check(seed, lengths=range(1, 121), may_order=False, has_mill=False):
    random.seed(seed)
    design = random_design(lengths, may_order, has_mill)
    run = run_program(design)
    if design.longest and wind(design.piece_cm + design.waste, design.turn)[0] > design.longest:
        check_refusal(run)
        return
    assert run.returncode == 0, run.stderr
    assert run.stderr.splitlines() == list(drift_lines(design.used))

    # What the plain loom makes of the design.
    laid = list(laid_out(design))
    cloth = sew([weave(strip.warp, strip.threading, passes) for strip, passes in laid])
    planned = plan_order(design)
    needs = yarn_needs(design, laid, planned)

    summary, sheet = run.stdout, Path("out/instructions.txt").read_text("utf-8")
    sections = {section.split()[0]: section for section in summary.split("\n\n")}
    check_sections(design, sections, sheet)
    check_size(design, summary, cloth)
    check_picture(design, cloth)
    check_close_ups(design, sheet)
    check_instructions(design, without_commas(sheet), cloth, planned, needs)
    if design.is_order:
        check_order(design, sections["ORDER"], planned)
    check_yarn(design, summary, needs)
    if design.supplies:
        check_buying(sections["TO"], {yarn: need[-1] for yarn, need in needs.items() if any(need)}, design.supplies)
    check_warnings(design, summary, sections["LOOSE"])


for seed in range(500):
    try:
        check(seed, may_order=seed >= 200, has_mill=seed >= 350)
    except Exception:
        print(f"seed {seed} failed:\n{Path('design').read_text('utf-8')}")
        raise

# A long cloth has kilometers of yarn, and a picture that takes several of PNG's data chunks.
check(5, lengths=[30_011])
assert os.path.getsize("out/cloth.png") > 2 << 20
