#!/usr/bin/env python3
"""Puts a large hatchery's sheets through the built server, and checks the results with exact fractions."""
import datetime
import itertools
import json
import os
import random
import subprocess
import tempfile
import time
import urllib.request
import uuid
from collections import Counter, defaultdict
from concurrent.futures import ThreadPoolExecutor
from fractions import Fraction

SHEETS, FLOCKS, INCUBATORS, REPAIRS = 10_000, 60, 20, 200
MANY = 1_000
URL = os.environ["URL"]
EMAIL, PASSWORD = "admin@example.com", "a-long-test-password"
browser = urllib.request.build_opener(urllib.request.ProxyHandler({}), urllib.request.HTTPCookieProcessor())


def call(export, **arguments):
    headers = {"content-type": "application/json", "origin": URL, "idempotency-key": uuid.uuid4().hex}
    request = urllib.request.Request(f"{URL}/_calls/{export}", json.dumps(arguments).encode(), headers)
    with browser.open(request, timeout=60) as reply:
        return json.loads(reply.read() or "null")


def timed_call(export, within=10, **arguments):
    start = time.monotonic()
    result = call(export, **arguments)
    seconds = time.monotonic() - start
    print(f"{export} took {seconds:.2f} s, and sent {len(json.dumps(result)):,} bytes")
    assert seconds < within, "A manager wouldn't wait that long."
    return result


def add_to_register(kind, count):
    return [call("register/add", kind=kind, details={"name": f"{kind} {n}", "note": ""}) for n in range(count)]


def random_tray(number, flocks, incubators, days):
    infertile, broken = random.randrange(40), random.randrange(6)
    hatched = random.randint(0, 126 - infertile - broken)
    return {
        "flock_id": random.choice(flocks),
        "incubator_id": random.choice(incubators),
        "label": f"T{number}",
        "hatched_on": str(datetime.date.today() - datetime.timedelta(random.randint(2, days))),
        "counts": {"set": 126, "infertile": infertile, "broken": broken, "hatched": hatched},
        "remark": "",
    }


def hand_in_and_accept(tray):
    call("review/accept", seen={"id": call("sheets/hand_in", tray=tray), "step_count": 1})


def accept_one_by_one(trays):
    with ThreadPoolExecutor(8) as pool:
        list(pool.map(hand_in_and_accept, trays))


def accept_together(trays):
    """Accepts one queue, as the page would, and then all the rest in a single call."""
    with ThreadPoolExecutor(8) as pool:
        waiting = set(pool.map(lambda tray: call("sheets/hand_in", tray=tray), trays))

    queue = timed_call("review/queue", within=1)
    assert timed_call("review/accept_all", within=1, seen=[sheet["revision"] for sheet in queue]) == 30
    assert call("account/profile")["sheets_to_review"] == len(trays) - 30

    rest = [{"id": it, "step_count": 1} for it in waiting - {sheet["id"] for sheet in queue}]
    assert timed_call("review/accept_all", seen=rest) == len(trays) - 30
    assert call("review/queue") == []


def record_repairs(incubators, days):
    """Returns each machine's dates."""
    repairs = defaultdict(list)
    for machine, days_ago in random.sample(list(itertools.product(incubators, range(2, days))), REPAIRS):
        day = datetime.date.today() - datetime.timedelta(days_ago)
        call("repairs/record", incubator_id=machine, day=str(day), note="New fan")
        repairs[machine].append(day)
    return repairs


def spell_of(tray, repairs):
    """Returns its machine and the repair that ended its spell, or None if the tray is set aside."""
    hatched_on, days = datetime.date.fromisoformat(tray["hatched_on"]), repairs.get(tray["incubator_id"], [])
    if any(1 <= (hatched_on - day).days <= 27 for day in days):
        return None
    return tray["incubator_id"], min((str(day) for day in days if day >= hatched_on), default=None)


def check_pairs(pairs, trays, repairs):
    fertile, hatched = defaultdict(Counter), defaultdict(Counter)
    for tray in trays:
        group, counts = (tray["flock_id"], tray["hatched_on"][:7]), tray["counts"]
        if spell := spell_of(tray, repairs):
            fertile[spell][group] += counts["set"] - counts["infertile"]
            hatched[spell][group] += counts["hatched"]

    earlier_pairs = sum(
        first[0] != second[0] and bool(first[1] or second[1]) and not fertile[first].keys().isdisjoint(fertile[second])
        for first, second in itertools.combinations(fertile, 2)
    )
    assert len(pairs) == INCUBATORS * (INCUBATORS - 1) // 2 + earlier_pairs
    for pair in pairs:
        ids = {side: (pair[side]["id"], pair[side].get("until")) for side in ("first", "second")}
        weights = fertile[ids["first"]] & fertile[ids["second"]]  # The smaller count of each shared group.
        if not weights:
            assert repairs and not pair.get("comparison")
            continue

        assert pair["comparison"]["shared_count"] == len({flock for flock, _ in weights})
        for side, machine in ids.items():
            ducklings = sum(
                weight * Fraction(hatched[machine][group], fertile[machine][group]) for group, weight in weights.items()
            )

            # The server rounds down twice, by under one in a million each time.
            assert 0 <= ducklings * 1_000_000 / sum(weights.values()) - pair["comparison"][side] < 2


def run_for(days, period, accept):
    flocks, incubators = add_to_register("flock", FLOCKS), add_to_register("incubator", INCUBATORS)
    trays = [random_tray(number, flocks, incubators, days) for number in range(SHEETS)]
    accept(trays)

    total = timed_call("results/overview", within=1, period=period)["total"]
    assert total["hatched"] == sum(tray["counts"]["hatched"] for tray in trays)
    assert timed_call("sheet_list/page", query={"search": "flock", "sort": "label"})["total"] == SHEETS
    assert len(timed_call("matchups/list", period=period, kind="flock")) == FLOCKS * (FLOCKS - 1) // 2
    check_pairs(timed_call("matchups/list", period=period, kind="incubator"), trays, repairs={})

    repairs = record_repairs(incubators, days)
    overview = timed_call("results/overview", within=1, period=period)
    assert overview["total"] == total and len(overview["recoveries"]) == len(repairs)
    assert len(timed_call("matchups/list", period=period, kind="flock")) == FLOCKS * (FLOCKS - 1) // 2
    check_pairs(timed_call("matchups/list", period=period, kind="incubator"), trays, repairs)


def run_with_many(kind, other_kind):
    """Asks for each screen but the list of this kind's pairs, which README.md gives a limit for."""
    ids = {kind: add_to_register(kind, MANY), other_kind: add_to_register(other_kind, 1)}
    squares = list(itertools.product(ids["flock"], ids["incubator"]))
    trays = [random_tray(number, [flock], [machine], days=2) for number, (flock, machine) in enumerate(squares)]
    accept_one_by_one(trays)

    period, (flock, machine), (first, second) = "all_time", squares[0], ({"id": it} for it in ids[kind][:2])
    assert timed_call("results/overview", period=period)[f"about_{kind}s"]["pairs"] == MANY * (MANY - 1) // 2
    assert timed_call("results/square", period=period, flock_id=flock, incubator_id=machine)["total"]["trays"] == 1
    assert len(timed_call("matchups/one", period=period, kind=kind, first=first, second=second)["shared"]) == 1
    assert timed_call("matchups/list", period=period, kind=other_kind) == []
    assert timed_call("sheet_list/page", query={"sort": kind})["total"] == MANY
    assert len(timed_call("register/list", kind=kind)) == MANY


def on_a_new_server(scene):
    with tempfile.TemporaryDirectory(dir=".") as data, open("server.log", "a") as log:
        settings = {**os.environ, "ADMIN_EMAIL": EMAIL, "ADMIN_PASSWORD": PASSWORD, "DATA": data}
        with subprocess.Popen([os.environ["PROGRAM"]], env=settings, stdout=subprocess.PIPE, stderr=log) as server:
            try:
                assert server.stdout.readline().startswith(b"ready")
                call("account/sign_in", email=EMAIL, password=PASSWORD)
                scene()
            finally:
                server.terminate()


random.seed(1)
on_a_new_server(lambda: run_for(360, "year", accept_together))
on_a_new_server(lambda: run_for(25 * 365, "all_time", accept_one_by_one))
on_a_new_server(lambda: run_with_many("flock", "incubator"))
on_a_new_server(lambda: run_with_many("incubator", "flock"))
