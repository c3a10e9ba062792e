"""The Python side of calculator.stet."""
from decimal import ROUND_DOWN, Context, Decimal, localcontext

# The largest pot times the most points has 35 digits, so only the division ever drops any. It
# rounds down, so that a share just short of a cent can't be carried up to it.
ARITHMETIC = Context(prec=60, rounding=ROUND_DOWN)
LAST_PLACE = Decimal("0.000001")


def points_of(delivery):
    oil = delivery.weight * delivery.oil_yield / 100
    return oil * (100 + delivery.premium) / 100


def work_out_shares(pot, members):
    with localcontext(ARITHMETIC):
        points = [sum(map(points_of, deliveries), Decimal(0)) for deliveries in members]
        total = sum(points)
        return [(pot * own / total).quantize(LAST_PLACE) for own in points]
