"""The plain version of each method, for columns of whole numbers. Only the last step is rounded."""
import math
from fractions import Fraction
from operator import mul

MIN_SHARED = 10


def pearson(xs, ys):
    def comoment(a, b):
        return len(a) * sum(map(mul, a, b)) - sum(a) * sum(b)

    top, bottom = comoment(xs, ys), comoment(xs, xs) * comoment(ys, ys)
    return math.copysign(math.sqrt(Fraction(top * top, bottom)), top) if bottom else None


def doubled_ranks(values):
    order = sorted(values)
    last = dict(zip(order, range(1, len(order) + 1)))
    first = dict(zip(reversed(order), range(len(order), 0, -1)))
    return [first[value] + last[value] for value in values]


def spearman(xs, ys):
    return pearson(doubled_ranks(xs), doubled_ranks(ys))


def both(xs, ys):
    by_value, by_rank = pearson(xs, ys), spearman(xs, ys)
    if by_value is None:
        return None
    return min(by_value, by_rank, key=abs) if by_value * by_rank > 0 else 0


def answer(method, x_cells, y_cells):
    """Returns the number of shared rows, and the correlation or None."""
    xs = [x for x, y in zip(x_cells, y_cells) if x is not None and y is not None]
    ys = [y for x, y in zip(x_cells, y_cells) if x is not None and y is not None]
    return len(xs), (method(xs, ys) if len(xs) >= MIN_SHARED else None)
