#!/usr/bin/env python3
"""Runs the built server with 20,000 buyers, who have each saved 100 zippers with the longest label.

It publishes changes to the sample, and counts the mail. Then it has the lists cover the largest
range, and calls every query that the server has.
"""
import collections
import itertools
import os
import pathlib
import random
import re
import subprocess
import tempfile
import time

from served import CODES, Refused, call, delete_choices, enter_largest_range, offered, serving

PROJECT = pathlib.Path(__file__).resolve().parent.parent
BUYERS = 20_000
ARGUMENTS = {"editions/numbered": {"number": 1}}  # for the queries that take any


def order_codes(catalog):
    return ["-".join(combination) for combination in offered(catalog)]


def publish():
    call("publishing/publish", seen=call("publishing/preview")["proposal"], note="")


def seed(folder, lists):
    """Gives a data folder that has a buyer for each list."""
    program, data = f"{folder}/seed", f"{folder}/data"
    subprocess.run(["stet", "build", "tools/seed/main.stet", "-o", program], cwd=PROJECT, check=True)
    lines = "\n".join(" ".join(saved) for saved in lists)
    subprocess.run([program], input=lines, text=True, env=os.environ | {"DATA": data}, check=True)
    return data


def savers():
    return {it["order_code"]: it["savers"] for it in call("demand/wanted")}


def gained_and_lost():
    changes = call("publishing/preview")["changes"]
    return len(offered(changes["gained"])), len(offered(changes["lost"]))


def mailed(log_name):
    return re.findall(r'mail: not sent, to "(.*?)"', pathlib.Path(log_name).read_text(errors="replace"))


def wait_for_mail(log_name):
    """Waits for every buyer's mail, and a little longer, so that a second one would be seen too."""
    deadline = time.monotonic() + 300
    while len(mailed(log_name)) < BUYERS and time.monotonic() < deadline:
        time.sleep(1)
    time.sleep(2)


def sample_zippers():
    with tempfile.TemporaryDirectory() as folder, serving(f"{folder}/data"):
        call("draft/load_sample")
        return order_codes(call("publishing/preview")["proposal"]["catalog"])


def check_publishing(folder):
    others, rng = [it for it in sample_zippers() if it != "C5-WP-AL-NI"], random.Random(1)
    lists = [["C5-WP-AL-NI", *rng.sample(others, 99)] for _ in range(BUYERS)]
    with open(f"{folder}/log", "w") as log, serving(seed(folder, lists), log, SMTP="log"):
        call("draft/load_sample")
        publish()
        call("draft/set_ready", code="HV", is_ready=True)
        assert gained_and_lost() == (32, 0)
        publish()

        delete_choices(["WP"])
        assert gained_and_lost() == (0, 21)
        assert call("publishing/preview")["saved_losses"] == 21
        assert savers()["C5-WP-AL-NI"] == BUYERS
        assert savers() == collections.Counter(it for saved in lists for it in saved)
        publish()
        wait_for_mail(log.name)

    assert sorted(mailed(log.name)) == sorted(f"buyer{n}@example.com" for n in range(BUYERS))


def every_query():
    for source in sorted((PROJECT / "src").glob("*.stet")):
        for name in re.findall(r"^export query (\w+)", source.read_text(), re.MULTILINE):
            yield f"{source.stem}/{name}"


def check_too_much_mail():
    """An edition that would queue more mail than README.md's limit is refused whole."""
    delete_choices(CODES["teeth"])
    call("draft/add_choice", part="teeth", look="coil", code="NEW", name="New", description="")
    call("draft/set_ready", code="NEW", is_ready=True)
    proposal = call("publishing/preview")["proposal"]
    try:
        call("publishing/publish", seen=proposal, note="")
    except Refused as refusal:
        assert "max_change_bytes" in str(refusal), refusal
    assert call("editions/latest")["number"] == 1


def check_every_query(folder):
    zippers, rng = ["-".join(it) for it in itertools.product(*CODES.values())], random.Random(2)
    lists = [rng.sample(zippers, 100) for _ in range(BUYERS)]
    counts = collections.Counter(it for saved in lists for it in saved)
    with open(f"{folder}/log", "w") as log, serving(seed(folder, lists), log, SMTP="log"):
        enter_largest_range()
        publish()
        delete_choices(["TAPE00"])
        answers = {query: call(query, **ARGUMENTS.get(query, {})) for query in every_query()}
        assert {it["order_code"]: it["savers"] for it in answers["demand/wanted"]} == counts
        assert answers["publishing/preview"]["saved_losses"] == sum("TAPE00" in it for it in counts)
        check_too_much_mail()

    assert mailed(log.name) == []


for check in [check_publishing, check_every_query]:
    with tempfile.TemporaryDirectory() as folder:
        check(folder)
