"""The Python side of legacy.stet. It only converts between Stet's records and oldsheet's."""

import math

import oldsheet
from stet import BadSheet, Document, Kind, Layer, Link, Lock, Notation, Pattern, Sheet

KINDS = {"cycle": Kind.cycle, "track": Kind.track}


def read(text):
    return read_limited(text, math.inf)


def read_limited(text, max_cells):
    try:
        sheet = oldsheet.read(text, max_cells)
    except oldsheet.TooBig as error:
        raise BadSheet(error.line, f"{error.message} (see --max-cells)")
    except oldsheet.SheetError as error:
        raise BadSheet(error.line, error.message)

    layers = [Layer(name, drawings) for name, drawings in sheet.layers.items()]
    locks = [Lock(name, first - 1, last) for name, (first, last) in sheet.locks.items()]
    patterns = [Pattern(KINDS[kind], name, drawings) for name, (kind, drawings) in sheet.patterns.items()]
    indexes = {name: index for index, name in enumerate(sheet.patterns)}
    notations = [_notation(links, indexes) for links in sheet.links.values()]
    return Document(Sheet(sheet.length, layers, locks), patterns, notations)


def _notation(named_links, indexes):
    links = [Link(indexes[name], phase, start, end) for name, phase, start, end in named_links]
    return Notation(links, {link.pattern for link in links})


def write(sheet):
    layers = {layer.name: layer.drawings for layer in sheet.layers}
    locks = {lock.name: (lock.start + 1, lock.end) for lock in sheet.locks}
    return oldsheet.write(oldsheet.Sheet(sheet.length, layers, locks))
