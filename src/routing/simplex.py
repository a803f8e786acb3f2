"""The simplex method, in integers, so that nothing is rounded."""
from fractions import Fraction
from functools import cmp_to_key
from math import gcd

# A row has an entry for each resource, and then these two. Each entry is a numerator over the row's denominator.
DENOMINATOR, AMOUNT = -2, -1


class Mix:
    """Amounts of some items, which may be fractions, that together use no more of each resource than there is.

    An item is worth 1, and its `uses` says how much it takes of each resource. The mix puts a price on the resources.
    It's worth the most that it can be once no item costs less than it's worth, and no price is negative.
    """

    def __init__(self, stocks):
        size = len(stocks)
        self._items = [None] * size  # None stands for the unused part of a resource.
        self._rows = [[int(at == other) for other in range(size)] + [1, stock] for at, stock in enumerate(stocks)]
        self.prices = [0] * size + [1, 0]  # This is a row too, whose amount is the mix's worth.

    def worth(self):
        return Fraction(self.prices[AMOUNT], self.prices[DENOMINATOR])

    def item_worth(self):
        """What an item is worth, in the units of the prices."""
        return self.prices[DENOMINATOR]

    def amounts(self):
        """Each item that's in the mix, and how much of it."""
        return [
            (item, Fraction(row[AMOUNT], row[DENOMINATOR]))
            for item, row in zip(self._items, self._rows)
            if item is not None
        ]

    def offer(self, item):
        """Takes in the item if it costs less than it's worth. Returns whether it did."""
        loss = weigh(self.prices, item.uses) - self.item_worth()
        if loss < 0:
            self._pivot(item, item.uses, loss)
            self._lift_negative_prices()
        return loss < 0

    def value_only(self, is_wanted):
        """Makes the items that aren't wanted worthless, so that later offers push them out."""
        self.prices = [0] * len(self._rows) + [1, 0]
        for item, row in zip(self._items, self._rows):
            if item is not None and is_wanted(item):
                self.prices = subtract(self.prices, row, -self.prices[DENOMINATOR], row[DENOMINATOR])
        self._lift_negative_prices()

    def _lift_negative_prices(self):
        while (lowest := min(self.prices)) < 0:
            self._pivot(None, {self.prices.index(lowest): 1}, lowest)

    def _pivot(self, item, uses, loss):
        """Brings in as much of the item as there's room for, in place of whichever other runs out first."""
        rates = [weigh(row, uses) for row in self._rows]

        # Breaking ties by the rest of the row keeps the method from going around in circles.
        def compare(one, other):
            pairs = zip(reversed(self._rows[one]), reversed(self._rows[other]))
            gaps = (a * rates[other] - b * rates[one] for a, b in pairs)
            by_amount, _by_denominator = next(gaps), next(gaps)
            return by_amount or next(filter(None, gaps))

        leaving = min((at for at, rate in enumerate(rates) if rate > 0), key=cmp_to_key(compare))
        pivot = self._rows[leaving]
        for at, rate in enumerate(rates):
            if rate and at != leaving:
                self._rows[at] = subtract(self._rows[at], pivot, rate, rates[leaving])
        self.prices = subtract(self.prices, pivot, loss, rates[leaving])
        pivot[DENOMINATOR] = rates[leaving]
        self._items[leaving] = item


def weigh(row, uses):
    return sum([row[resource] * amount for resource, amount in uses.items()])


def subtract(row, other, above, below):
    """Takes `above / below` of the other row's numerators from this one's, and returns it in lowest terms."""
    result = [a * below - b * above for a, b in zip(row, other)]
    result[DENOMINATOR] = row[DENOMINATOR] * below
    common = gcd(*result)
    return result if common == 1 else [entry // common for entry in result]
