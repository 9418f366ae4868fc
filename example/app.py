import sys

import prices


def command_total():
    print(prices.Basket([3, 4]).total())


def export(basket):
    return prices.to_xml(basket.describe())


globals()["command_" + sys.argv[1]]()
