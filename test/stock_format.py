"""The stock file as FORMAT.md describes it, with none of the program's code."""
import zlib
from bisect import bisect_left
from math import atan2, sin, tau

TURN, U = 2**20, 32768
SINES = [round(U * sin(tau * i / 4096)) for i in range(4096)]


class Input:
    def __init__(self, data):
        self.bits, self.at = "".join(f"{byte:08b}" for byte in data), 0

    def take(self, count):
        self.at += count
        return int("0" + self.bits[self.at - count : self.at], 2)

    def varint(self):
        byte = self.take(8)
        return byte if byte < 128 else byte - 128 + 128 * self.varint()

    def text(self):
        return bytes(self.take(8) for _ in range(self.varint())).decode()

    def code(self, order):
        zeros = self.bits.index("1", self.at) - self.at
        return self.take(2 * zeros + order + 1) - 2**order

    def column(self, count):
        unit, uses_changes, order = self.code(0) + 1, self.take(1), self.take(5)
        cells = [0]
        for _ in range(count):
            code = self.code(order)
            cells.append(unit * (-(code + 1) // 2 if code % 2 else code // 2) + uses_changes * cells[-1])
        return cells[1:]

    def table(self, width):
        count = self.varint()
        columns = [self.column(count) for _ in range(width if count else 0)]
        self.take(-self.at % 8)
        return list(zip(*columns))


def divide(a, b):
    return a // b if a >= 0 else -(-a // b)


def reach(code):
    return (8 + code % 8) * 2 ** (code // 8) // 8


def bearing_of(section, point):
    return round(atan2(point[1] - section[2], point[0] - section[1]) / tau * TURN) % TURN


def waves(section, bearing):
    total = 0
    for crests, cosine, sine in zip(range(2, 8), section[4::2], section[5::2], strict=True):
        phase = (crests * bearing + 128) // 256
        total += cosine * SINES[(phase + 1024) % 4096] + sine * SINES[phase % 4096]
    return section[3] + (total + U // 2) // U


def lift(patch, distance, bearing):
    middle, facing, length, width, fullness, height = patch
    n = U
    for offset, code in (distance - middle, length), ((bearing - facing + TURN // 2) % TURN - TURN // 2, width):
        n -= min(abs(offset) * U // reach(code), U) ** 2 // U
    n = max(n, 0)
    share = min(n << (fullness - 1), U) ** 2 // U if fullness else n * n // U * n // U * n // U
    return divide(height * share, U)


class Log:
    """The one log of a stock file."""

    def __init__(self, data):
        assert data[:5] == b"TMBR\x02" and data[-4:] == zlib.crc32(data[:-4]).to_bytes(4, "little")
        stock = Input(data[5:-4])
        self.label, self.length = stock.text(), stock.varint()
        self.stations = [(stock.varint(), stock.text()) for _ in range(stock.varint())]
        self.tolerance = stock.varint()
        self.sections, self.patches, self.stretches, self.caps = [stock.table(width) for width in (16, 6, 3, 4)]
        assert stock.at == len(stock.bits)
        self.lengths = [reach(patch[2]) for patch in self.patches]

    def section(self, distance):
        before, after = next(pair for pair in zip(self.sections, self.sections[1:]) if distance <= pair[1][0])
        return [a + divide((b - a) * (distance - before[0]), after[0] - before[0]) for a, b in zip(before, after)]

    def radii(self, distance, bearings):
        """Maps each of the bearings to its radius."""
        section, lifts = self.section(distance), dict.fromkeys(bearings, 0)
        wound = sorted(bearing + turns for bearing in lifts for turns in (-TURN, 0, TURN))
        for patch, length in zip(self.patches, self.lengths):
            if abs(patch[0] - distance) < length:
                start, end = [bisect_left(wound, patch[1] + side * reach(patch[3])) for side in (-1, 1)]
                for bearing in wound[start:end]:
                    lifts[bearing % TURN] += lift(patch, distance, bearing)
        caps = [cap for cap in self.caps if 0 <= distance - cap[0] <= cap[1]]
        radii = {}
        for bearing, lifted in lifts.items():
            smooth = waves(section, bearing)
            radius, bare = max(smooth + lifted, 0), max(smooth, 0)
            for _, _, depth, height in caps:
                radius = min(max(radius, bare - depth), bare + height)
            radii[bearing] = radius
        return radii

    def strays(self, distance, points):
        """The points of a ring that are out of tolerance, by however little."""
        section = self.section(distance)
        bearings = [bearing_of(section, point) for point in points]
        radii = self.radii(distance, bearings)
        for (x, y), bearing in zip(points, bearings):
            inner, outer = max(radii[bearing] - self.tolerance, 0), radii[bearing] + self.tolerance
            if not inner**2 <= (x - section[1]) ** 2 + (y - section[2]) ** 2 <= outer**2:
                yield x, y
