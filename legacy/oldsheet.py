"""The studio's older exposure sheet code. README.md describes the format.

This reader decides what a sheet means. It's plain Python, and knows nothing of the newer writer.
"""

import math
import re
from dataclasses import dataclass, field


class SheetError(Exception):
    def __init__(self, message, line=None):
        super().__init__(message)
        self.message = message
        self.line = line


class TooBig(SheetError):
    """The sheet may be well formed, but it would spell out to more than the caller allows."""


@dataclass
class Sheet:
    length: int
    layers: dict = field(default_factory=dict)  # name -> a drawing for each frame
    locks: dict = field(default_factory=dict)  # name -> (first frame, last frame), counted from 1
    patterns: dict = field(default_factory=dict)  # name -> ("cycle" or "track", drawings)

    # layer's name -> (cycle's or track's name, phase, start, end) for each of its loops and plays.
    # These count from 0 and leave out the end. They don't change what the sheet means.
    links: dict = field(default_factory=dict, compare=False)


def read(text, max_cells=math.inf):
    """Returns the sheet with every layer spelled out frame by frame, or raises SheetError.

    A cell is one frame of a layer, a cycle or a track. The layers may have max_cells in all, and so
    may the cycles and tracks.
    """
    limit = _Limit(max_cells)
    lines = _numbered_words(text)
    line, words = next(lines, (1, []))
    if words != ["xsheet", "1"]:
        raise SheetError("expected 'xsheet 1'", line)

    line, words = next(lines, (line + 1, []))
    try:
        if len(words) != 2 or words[0] != "frames":
            raise SheetError("expected 'frames COUNT'")
        sheet = Sheet(_number(words[1], lowest=0))
        layer_lines = {}
        for line, words in lines:
            _read_line(sheet, words, limit)
            if words[0] == "layer":
                layer_lines[words[1]] = line
    except SheetError as error:
        raise type(error)(error.message, line) from None

    for name, frames in sheet.layers.items():
        if len(frames) != sheet.length:
            message = f"layer {name} has {len(frames)} of the sheet's {sheet.length} frames"
            raise SheetError(message, layer_lines[name])
    return sheet


def write(sheet):
    """Returns the sheet's text, with a line for each frame. It names no cycle and no track."""
    lines = ["xsheet 1", f"frames {sheet.length}"]
    lines += [f"lock {name} {first} {last}" for name, (first, last) in sheet.locks.items()]
    for name, frames in sheet.layers.items():
        lines.append(f"layer {name}")
        lines += [f"  hold {drawing} 1" for drawing in frames]
    return "\n".join(lines) + "\n"


def _numbered_words(text):
    # str.split() and splitlines() would also break a name at Unicode's other spaces.
    for number, line in enumerate(text.removeprefix("\ufeff").split("\n"), 1):
        words = _WORD.findall(line.partition("#")[0])
        if words:
            yield number, words


_WORD = re.compile(r"[^ \t\r]+")
_NOT_IN_A_NAME = re.compile(r"[\x00-\x1f\x7f*]")


class _Limit:
    """Counts cells before they're spelled out."""

    def __init__(self, max_cells):
        self.max_cells = max_cells
        self.totals = {}

    def add(self, parts, cells):
        self.totals[parts] = self.totals.get(parts, 0) + cells
        if self.totals[parts] > self.max_cells:
            raise TooBig(f"the {parts} would have more than {self.max_cells} cells")


def _read_line(sheet, words, limit):
    match words:
        case ["hold", drawing, count]:
            _expose(sheet, [_name(drawing)], 0, _number(count))
        case ["loop", name, count]:
            _loop(sheet, name, _number(count), 1)
        case ["loop", name, count, "from", first]:
            _loop(sheet, name, _number(count), _number(first))
        case ["play", name]:
            track = _pattern(sheet, "track", name)
            _expose(sheet, track, 0, len(track), name)
        case ["layer", name]:
            sheet.layers[_new_name(name, sheet.layers)] = []
            sheet.links[name] = []
            limit.add("layers", sheet.length)
        case ["cycle" | "track" as kind, name, *exposures] if exposures:
            sheet.patterns[_new_name(name, sheet.patterns)] = (kind, _drawings(exposures, limit))
        case ["lock", name, first, last]:
            first, last = _number(first), _number(last)
            if not first <= last <= sheet.length:
                raise SheetError(f"frames {first} to {last} aren't a range of this sheet")
            sheet.locks[_new_name(name, sheet.locks)] = (first, last)
        case [keyword, *_] if keyword in _FORMS:
            raise SheetError(f"expected '{keyword} {_FORMS[keyword]}'")
        case [keyword, *_]:
            raise SheetError(f"a line can't begin with '{keyword}'")


_FORMS = {
    "hold": "DRAWING COUNT",
    "loop": "CYCLE COUNT [from FRAME]",
    "play": "TRACK",
    "layer": "NAME",
    "cycle": "NAME DRAWING[*COUNT]...",
    "track": "NAME DRAWING[*COUNT]...",
    "lock": "NAME FIRST LAST",
}


def _loop(sheet, name, count, first):
    cycle = _pattern(sheet, "cycle", name)
    if first > len(cycle):
        raise SheetError(f"cycle {name} has no frame {first}")
    _expose(sheet, cycle, first - 1, count, name)


def _expose(sheet, drawings, phase, count, pattern=None):
    """Adds frames to the latest layer, going round the drawings from drawings[phase]."""
    if not sheet.layers:
        raise SheetError("frames have to be in a layer")
    name, frames = next(reversed(sheet.layers.items()))
    if len(frames) + count > sheet.length:
        raise SheetError(f"layer {name} runs past the sheet's {sheet.length} frames")
    if pattern is not None:
        sheet.links[name].append((pattern, phase, len(frames), len(frames) + count))
    for step in range(count):
        frames.append(drawings[(phase + step) % len(drawings)])


def _drawings(exposures, limit):
    drawings = []
    for exposure in exposures:
        drawing, star, count = exposure.partition("*")
        drawing, count = _name(drawing), _number(count) if star else 1
        limit.add("cycles and tracks", count)
        drawings += [drawing] * count
    return drawings


def _pattern(sheet, wanted_kind, name):
    kind, drawings = sheet.patterns.get(name, (None, None))
    if kind != wanted_kind:
        raise SheetError(f"there's no {wanted_kind} named {name} above this line")
    return drawings


def _name(word):
    if not word or _NOT_IN_A_NAME.search(word):
        raise SheetError(f"'{word}' isn't a name")
    return word


def _new_name(word, taken):
    if word in taken:
        raise SheetError(f"the name {word} is already taken")
    return _name(word)


def _number(word, lowest=1):
    if not (word.isascii() and word.isdigit() and len(word) <= 9 and int(word) >= lowest):
        raise SheetError(f"'{word}' isn't a number from {lowest} to 999999999")
    return int(word)
