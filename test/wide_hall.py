"""A hall of 1,000 stalls, which several scripts share. A bid on them all makes a lot of news."""
from rig import hall_of

STALLS = [f"S{number}" for number in range(1000)]
ALLOWANCES = {"ann": 1000, "bob": 1, "cat": 5}


def wide_hall(allowances=ALLOWANCES, **terms):
    bidders = [(name, allowance, 10**12) for name, allowance in allowances.items()]
    return hall_of([(name, 1, 1) for name in STALLS], bidders, **terms)
