#!/usr/bin/env python3
# Runs large feeds through the built program, $PROGRAM, and checks what a reader ends up with.
# An argument sets the number of messages in each.
import os
import random
import subprocess
import sys
import time

SIZE = int(sys.argv[1]) if len(sys.argv) > 1 else 500_000


def busy_day():
    """Yields (message, side, price, change in quantity), for orders that come and go."""
    rng = random.Random(1)
    orders = []
    yield "snapshot end", None, None, 0
    for order_id in range(SIZE):
        if len(orders) < 1000 or rng.random() < 0.51:
            side, sign = rng.choice([("buy", -1), ("sell", 1)])
            price = f"{1000 + sign * (1 + int(rng.expovariate(0.01)))}.25"
            quantity = rng.randint(1, 500)
            orders.append((order_id, side, price, quantity))
            yield f"add {order_id} {side} {price} {quantity} end", side, price, quantity
        else:
            at = rng.randrange(len(orders))
            orders[at], orders[-1] = orders[-1], orders[at]
            gone, side, price, quantity = orders.pop()
            body = f"fill {gone} {price} {quantity}" if rng.random() < 0.1 else f"cancel {gone}"
            yield f"{body} end", side, price, -quantity


def deep_book():
    """One huge snapshot with a level for each order, whose best level then empties again and again."""
    count = SIZE // 2
    yield "snapshot more", None, None, 0
    for price in range(count):
        yield f"add {price} sell {price} 1 more", "sell", str(price), 1
    yield "heartbeat end", None, None, 0
    for price in range(count - 7):
        yield f"cancel {price} end", "sell", str(price), -1


def write_feed(messages):
    """Returns the true totals at the end, and the number of trades."""
    totals, trades = {"buy": {}, "sell": {}}, 0
    with open("feed", "w") as feed:
        for sequence, (message, side, price, change) in enumerate(messages):
            feed.write(f"{sequence} {1_799_000_000_000_000_000 + sequence * 20_000} {message}\n")
            trades += message.startswith("fill")
            if side:
                totals[side][price] = totals[side].get(price, 0) + change
    return totals, trades


def best(totals, depth, highest_first):
    levels = [(price, total) for price, total in totals.items() if total]
    return dict(sorted(levels, key=lambda level: float(level[0]), reverse=highest_first)[:depth])


def replay():
    view, trades = {"bid": {}, "ask": {}}, 0
    with open("out") as out:
        for kind, *fields in map(str.split, out):
            trades += kind == "trade"
            if kind in view and fields[1] == "0":
                del view[kind][fields[0]]
            elif kind in view:
                view[kind][fields[0]] = int(fields[1])
    return view, trades


for messages in [busy_day, deep_book]:
    totals, trades = write_feed(messages())
    for depth, options in [
        (5, "--slice 100ms"), (5, "--slice 0s"), (SIZE, "--slice 1h"), (5, "--prompt-trades"),
    ]:
        command = [os.environ["PROGRAM"], "feed", "--depth", str(depth), *options.split()]
        started = time.monotonic()
        with open("out", "w") as out:
            subprocess.run(command, stdout=out, check=True, timeout=120)
        print(f"{messages.__name__}, depth {depth}, {options}: {time.monotonic() - started:.2f} s")

        view = {"bid": best(totals["buy"], depth, True), "ask": best(totals["sell"], depth, False)}
        assert replay() == (view, trades), "the replay differs from the true book"
