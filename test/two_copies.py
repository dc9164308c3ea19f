#!/usr/bin/env python3
"""Runs two copies of the built server on one database, with large inputs, a busy day and races."""
import random
import re
import time
from concurrent.futures import ThreadPoolExecutor

from service import ADMIN, INCOMPLETE, PORTS, add_account, add_finding, add_product, add_reporter, call, serving, submit

WIDE = "\U0001F41B"  # JSON escapes this as 12 bytes.
LONGEST_TERMS = {"label": WIDE * 200, "question": WIDE * 10_000}


def largest_report():
    token = add_reporter("wordy")
    sizes = {"title": 200, "product": 200, "description": 10_000, "impact": 10_000}
    report = {part: WIDE * size for part, size in sizes.items()}
    shown = call(token, "GET", f"/reports/{submit(token, report)}")
    assert all(shown[part] == report[part] for part in report)
    for part in report:
        call(token, "POST", "/reports", {**report, part: report[part] + "x"}, expected=[400])
    call(token, "POST", "/reports", {"title": "a\0b"}, expected=[400])

    # Linked with only a title, it can be filled in to the limit, but not changed by one character.
    id = submit(token, {"title": report["title"]})
    call(ADMIN, "PUT", f"/findings/{add_finding()}/reports/{id}")
    call(token, "PATCH", f"/reports/{id}", {**report, "impact": None})
    rewrite = {**report, "description": report["description"][:-1] + "x"}
    assert call(token, "PATCH", f"/reports/{id}", rewrite, expected=[409])["code"] == "already_linked"
    assert call(token, "PATCH", f"/reports/{id}", report)["completed_at"]


def largest_exchange():
    """A report has all its supplements, and the longest question on each of 100 merged parts."""
    token = add_reporter("questioned")
    id = submit(token)
    head, *parts = [add_finding() for _ in range(100)]
    for part in [head, *parts]:
        call(ADMIN, "PUT", f"/findings/{part}/reports/{id}", LONGEST_TERMS)
    assert len(call(token, "GET", f"/reports/{id}")["findings"]) == 100
    for part in parts:
        call(ADMIN, "POST", f"/findings/{part}/merge", {"into": head})

    def answer(_):
        return call(token, "POST", f"/reports/{id}/supplements", {"text": WIDE * 10_000}, expected=[201, 409])

    with ThreadPoolExecutor(25) as pool:
        replies = list(pool.map(answer, range(25)))
    added = sorted((each for each in replies if "number" in each), key=lambda each: each["number"])
    assert [each["number"] for each in added] == list(range(1, 21))

    shown = call(token, "GET", f"/reports/{id}")
    assert shown["supplements"] == added
    assert shown["findings"][0]["links"] == [{**LONGEST_TERMS, "counts_from": None}] * 100
    assert [each["id"] for each in call(token, "GET", "/reports?awaits=triager")["items"]] == [id]

    call(ADMIN, "PATCH", f"/findings/{head}/reports/{id}", LONGEST_TERMS)
    call(ADMIN, "PATCH", f"/findings/{parts[0]}/reports/{id}", {"counts_from": 20})
    [credit] = call(ADMIN, "GET", f"/findings/{head}")["credits"]
    assert (credit["credit"], credit["counts_at"]) == ("first", added[-1]["added_at"])


def largest_split():
    """Eight triagers split off the same 100 reports at once, and each has the longest question."""
    token = add_reporter("prolific")
    old = add_finding()
    staying, *moving = [submit(token) for _ in range(101)]
    for id in [staying, *moving]:
        call(ADMIN, "PUT", f"/findings/{old}/reports/{id}", LONGEST_TERMS)
    for n in range(100):
        product = add_product(f"Model {n}")
        call(ADMIN, "PUT", f"/findings/{old}/products/{product}")
    call(ADMIN, "POST", f"/findings/{old}/split", {"summary": "s", "report_ids": [staying, *moving]}, expected=[400])

    def split(n):
        body = {"summary": WIDE * 200, "report_ids": random.Random(n).sample(moving, 100)}
        return call(ADMIN, "POST", f"/findings/{old}/split", body, expected=[201, 404])

    with ThreadPoolExecutor(8) as pool:
        [new] = [reply["id"] for reply in pool.map(split, range(8)) if "id" in reply]
    left, moved = call(ADMIN, "GET", f"/findings/{old}"), call(ADMIN, "GET", f"/findings/{new}")
    assert [each["report_id"] for each in left["credits"]] == [staying]
    assert [each["report_id"] for each in moved["credits"]] == moving
    link = {"finding_id": new, **LONGEST_TERMS, "counts_from": None}
    assert all(each["links"] == [link] for each in moved["credits"])
    assert moved["products"] == [{**each, "listed_by": [new]} for each in left["products"]]


def many_parts():
    """A refusal names every part, however long that makes its message."""
    product = add_product("Kettle")
    head, *parts = [add_finding() for _ in range(301)]
    for part in reversed(parts):
        call(ADMIN, "PUT", f"/findings/{part}/products/{product}")
        call(ADMIN, "POST", f"/findings/{part}/merge", {"into": head})
    refusal = call(ADMIN, "DELETE", f"/findings/{head}/products/{product}", expected=[409])
    assert [int(id) for id in re.findall(r"\d+", refusal["error"])] == parts


def replace_token(account, by=ADMIN, expected=(201,), port=None):
    return call(by, "POST", f"/accounts/{account['id']}/token", expected=expected, port=port)


def replaced_mid_change(role, action, status):
    """A report on 20 findings is closed while the token that closes it is replaced, on either copy."""
    findings = [add_finding() for _ in range(20)]
    caller, bystander = add_account("racing", role), add_reporter("bystander")
    id = None
    for n in range(100):
        if id is None:
            id = submit(caller["token"] if role == "reporter" else bystander)
            for finding in findings:
                call(ADMIN, "PUT", f"/findings/{finding}/reports/{id}")

        with ThreadPoolExecutor(1) as pool:
            path = f"/reports/{id}/{action}"
            closing = pool.submit(call, caller["token"], "POST", path, expected=[200, 401], port=PORTS[0])
            time.sleep(n // 2 % 11 / 1000)
            caller = replace_token(caller, port=PORTS[n % 2])
            shown = call(ADMIN, "GET", f"/reports/{id}")["status"]
        assert shown == (status if "id" in closing.result() else "open"), (shown, closing.result())
        assert call(ADMIN, "GET", f"/reports/{id}")["status"] == shown
        if shown == status:
            id = None


def replaced_under_flood(account, change, read):
    """The old token keeps 16 connections busy with changes, until each gets 401."""
    give_up_at = time.monotonic() + 15

    def flood(n):
        while time.monotonic() < give_up_at and "id" in change(n):
            pass

    with ThreadPoolExecutor(16) as pool:
        floods = [pool.submit(flood, n) for n in range(16)]
        time.sleep(0.5)
        started = time.monotonic()
        replace_token(account)
        assert time.monotonic() - started < 10
        at_once = read()
    for each in floods:
        each.result()
    assert read() == at_once


def flooding_reporter():
    account = add_account("restless", "reporter")
    token = account["token"]
    paths = [f"/reports/{submit(token, {'title': 't'})}" for _ in range(16)]
    replaced_under_flood(
        account,
        lambda n: call(token, "PATCH", paths[n], {"title": str(random.random())}, expected=[200, 401]),
        lambda: [call(ADMIN, "GET", path) for path in paths],
    )


def flooding_admin():
    """These changes write the same table as the replacement does."""
    account = add_account("rogue", "admin")

    def accounts():
        pages = [call(ADMIN, "GET", "/accounts")]
        while pages[-1].get("next"):
            pages.append(call(ADMIN, "GET", f"/accounts?after={pages[-1]['next']}"))
        return [each for page in pages for each in page["items"]]

    spare = {"name": "spare", "role": "admin"}
    replaced_under_flood(
        account, lambda _: call(account["token"], "POST", "/accounts", spare, expected=[201, 401]), accounts
    )


def busy_day():
    findings = [add_finding() for _ in range(6)]

    def report_and_triage(n):
        rng = random.Random(n)
        token = add_reporter(f"reporter {n}")
        id = submit(token, INCOMPLETE)
        for finding in rng.sample(findings, 2):
            call(ADMIN, "PUT", f"/findings/{finding}/reports/{id}")
        call(ADMIN, "PUT", f"/reports/{id}/promise", {"disclose_on": f"{rng.randrange(2200, 2900)}-01-01"})
        call(token, "PATCH", f"/reports/{id}", {"impact": "i"})
        if n % 3 == 0:
            call(token, "POST", f"/reports/{id}/withdraw")

        # Another thread may have merged or separated these already.
        one, other, third = rng.sample(findings, 3)
        call(ADMIN, "POST", f"/findings/{one}/merge", {"into": other}, expected=[200, 409])
        call(ADMIN, "POST", f"/findings/{third}/separate", expected=[200, 409])
        return id

    with ThreadPoolExecutor(32) as pool:
        ids = list(pool.map(report_and_triage, range(200)))

    reports = [call(ADMIN, "GET", f"/reports/{id}") for id in ids]
    assert all(report["findings"] for report in reports)
    for head in call(ADMIN, "GET", "/findings")["items"]:
        linked = [each for each in reports if head["id"] in [f["id"] for f in each["findings"]]]
        qualifying = [each for each in linked if each["status"] == "open"]
        first = min(qualifying, key=lambda each: (instant(each["completed_at"]), each["id"]))
        credits = call(ADMIN, "GET", f"/findings/{head['id']}")["credits"]
        assert [each["report_id"] for each in credits if each["credit"] == "first"] == [first["id"]]
        assert head["disclose_on"] == min(each["promised_on"] for each in linked)


def instant(text):
    """Pads a time's fraction, so that times sort as text."""
    return text.removesuffix("Z").ljust(26, "0")


with serving():
    busy_day()  # This comes first, since it checks every finding that there is.
    largest_report()
    largest_exchange()
    largest_split()
    many_parts()
    replaced_mid_change("reporter", "withdraw", "withdrawn")
    replaced_mid_change("triager", "reject", "rejected")
    flooding_reporter()
    flooding_admin()
