#!/usr/bin/env python3
"""Runs the largest range that the app allows through the built server.

Each part has twelve choices with the longest codes, and many pairs clash at random, which is what
makes a table long. The published rows and the preview are compared with trying every combination.
Then an edition is announced, put off and cancelled, and many more are published, which mustn't slow
down the screens. Last, every choice is deleted and restored.
"""
import datetime
import itertools
import random
import tempfile
import time

from served import CODES, LOOKS, call, delete_choices, enter_largest_range, offered, serving

PAIRS = [
    tuple(sorted(pair))
    for first, second in itertools.combinations(CODES.values(), 2)
    for pair in itertools.product(first, second)
]

# Each query that reads an edition, apart from the list of them all.
QUERIES = {
    "editions/latest": {},
    "editions/numbered": {"number": 3},
    "demand/wanted": {},
    "draft/deleted_choices": {},
    "publishing/totals": {},
    "publishing/preview": {},
    "shortlist/mine": {},
}


def set_clashes(pairs, is_clash):
    for first, second in pairs:
        call("draft/set_clash", pair={"first": first, "second": second}, is_clash=is_clash, seen_reason="")


def approved(clashes):
    return {
        combination
        for combination in itertools.product(*CODES.values())
        if clashes.isdisjoint(itertools.combinations(sorted(combination), 2))
    }


def publish_and_compare(before, after):
    preview = call("publishing/preview")
    assert offered(preview["changes"]["gained"]) == sorted(after - before)
    assert offered(preview["changes"]["lost"]) == sorted(before - after)
    call("publishing/publish", seen=preview["proposal"], note="")
    catalog = call("editions/latest")["catalog"]
    assert offered(catalog) == sorted(after)
    print(f"{len(after):,} zippers in {len(catalog['rows']):,} rows")


def fastest(export, **arguments):
    """Takes the best of many tries, so that a busy machine doesn't count."""
    times = []
    for _ in range(20):
        began = time.monotonic()
        call(export, quiet=True, **arguments)
        times.append(time.monotonic() - began)
    return min(times)


def deleted_codes():
    return [choice["code"] for choice in call("draft/deleted_choices")]


def check_restoring_everything():
    everything = [code for codes in CODES.values() for code in codes]
    delete_choices(set(everything) - set(deleted_codes()))
    assert deleted_codes() == everything
    for code in everything:
        call("draft/restore_choice", code=code)
    assert deleted_codes() == [] and call("publishing/totals")["zippers"] == 0


def announce(days_ahead, quiet=False):
    starts_on = datetime.datetime.now(datetime.timezone.utc).date() + datetime.timedelta(days_ahead)
    proposal = call("publishing/preview", quiet=quiet)["proposal"]
    return call("publishing/publish", quiet=quiet, seen=proposal, note="", starts_on=str(starts_on))


def dated_on_list():
    return {tuple(it["combination"][part] for part in LOOKS) for it in call("shortlist/mine") if it.get("notice")}


def check_announcing(clashes, in_force, saved, rng):
    chosen = set(rng.sample(PAIRS, 130))
    set_clashes(clashes - chosen, False)
    set_clashes(chosen - clashes, True)
    coming = approved(chosen)
    announce(30)
    edition = call("editions/latest")
    assert offered(edition["catalog"]) == sorted(in_force)
    assert offered(edition["upcoming"]["catalog"]) == sorted(coming)
    assert call("publishing/preview")["dated_losses"] == len(in_force - coming)
    assert dated_on_list() == saved - coming
    call("publishing/cancel", number=announce(60))
    assert dated_on_list() == set()
    set_clashes(chosen - clashes, False)
    set_clashes(clashes - chosen, True)


def check_a_long_history():
    delete_choices(["SLID00"])
    early = {export: fastest(export, **arguments) for export, arguments in QUERIES.items()}

    # Some of the saved zippers are withdrawn by a clash, and some with their choice.
    set_clashes([("TAPE00", "TEET00")], True)
    call("draft/set_ready", code="FINI00", is_ready=False)
    for n in range(60):
        call("draft/move_choice", code=CODES["teeth"][n % 12], before=None)
        proposal = call("publishing/preview", quiet=True)["proposal"]
        call("publishing/publish", quiet=True, seen=proposal, note="")

    # These are all cancelled, so the edition in force is a long way back.
    call("draft/move_choice", code=CODES["teeth"][0], before=None)
    for n in range(20):
        number = announce(2 * n + 2, quiet=True)
    call("publishing/cancel", quiet=True, number=number)
    for export, arguments in QUERIES.items():
        late = fastest(export, **arguments)
        print(f"{export}: {early[export] * 1000:.1f} ms, and {late * 1000:.1f} ms after 80 more editions")
        assert late < 5 * early[export] + 0.002, export


def check():
    enter_largest_range()
    clashes, in_force, rng = set(), set(), random.Random(1)
    for count in [0, 130, 170]:
        chosen = set(rng.sample(PAIRS, count))
        set_clashes(clashes - chosen, False)
        set_clashes(chosen - clashes, True)
        publish_and_compare(in_force, approved(chosen))
        clashes, in_force = chosen, approved(chosen)

    saved = rng.sample(sorted(in_force), 100)
    for combination in saved:
        call("shortlist/save", combination=dict(zip(LOOKS, combination)))
    check_announcing(clashes, in_force, set(saved), rng)
    check_a_long_history()
    check_restoring_everything()


with tempfile.TemporaryDirectory() as folder, serving(f"{folder}/data"):
    check()
