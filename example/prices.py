TAX_PERCENT = 20
OLD_TAX_PERCENT = 17


class Basket:
    def __init__(self, prices):
        self.prices = prices

    def total(self):
        return sum(self.prices) * (100 + TAX_PERCENT) / 100

    def describe(self):
        return [str(price) for price in self.prices]


def to_xml(value):
    return list_to_xml(value) if isinstance(value, list) else f"<item>{value}</item>"


def list_to_xml(values):
    return "".join(to_xml(value) for value in values)
