"""The stock file as FORMAT.md describes it, with none of the program's code."""
from math import atan2, cos, hypot, sin, tau


class Input:
    def __init__(self, data):
        self.bits, self.at = "".join(f"{byte:08b}" for byte in data), 0

    def take(self, count):
        self.at += count
        return int("0" + self.bits[self.at - count : self.at], 2)

    def varint(self):
        byte = self.take(8)
        return byte if byte < 128 else byte - 128 + 128 * self.varint()

    def text(self):
        return bytes(self.take(8) for _ in range(self.varint())).decode()

    def code(self, order):
        zeros = self.bits.index("1", self.at) - self.at
        return self.take(2 * zeros + order + 1) - 2**order

    def column(self, count):
        unit, uses_changes, order = self.code(0) + 1, self.take(1), self.take(5)
        cells = [0]
        for _ in range(count):
            code = self.code(order)
            cells.append(unit * (-(code + 1) // 2 if code % 2 else code // 2) + uses_changes * cells[-1])
        return cells[1:]

    def table(self, width):
        count = self.varint()
        columns = [self.column(count) for _ in range(width if count else 0)]
        self.take(-self.at % 8)
        return list(zip(*columns))


def reach(code):
    return (8 + code % 8) * 2 ** (code // 8) // 8


def section_at(sections, distance):
    before, after = next(pair for pair in zip(sections, sections[1:]) if distance <= pair[1][0])
    share = (distance - before[0]) / (after[0] - before[0])
    return [distance] + [a + (b - a) * share for a, b in zip(before[1:], after[1:])]


def polar(section, point):
    """A point's angle about the center, and its height above the waves."""
    _, center_x, center_y, radius, *weights = section
    x, y = point[0] - center_x, point[1] - center_y
    angle = atan2(y, x)
    for i in range(6):
        radius += weights[2 * i] * cos((i + 2) * angle) + weights[2 * i + 1] * sin((i + 2) * angle)
    return angle, hypot(x, y) - radius


def miss(section, patches, caps, point):
    distance, (angle, scanned), lift = section[0], polar(section, point), 0
    for middle, bearing, length, width, fullness, height in patches:
        offset = (angle / tau * 2**20 - bearing + 2**19) % 2**20 - 2**19
        nearness = 1 - ((distance - middle) / reach(length)) ** 2 - (offset / reach(width)) ** 2
        if nearness > 0:
            lift += height * (min(1, nearness * 2 ** (fullness - 1)) ** 2 if fullness else nearness**4)
    for first, more, depth, height in caps:
        if 0 <= distance - first <= more:
            lift = min(max(lift, -depth), height)
    return abs(scanned - lift)
