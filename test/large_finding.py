#!/usr/bin/env python3
"""Builds a merged finding whose every part lists every product, and sends it each kind of request.

Each argument is a size such as 500x50, which is 500 products and 50 splits.
"""
import sys

from service import ADMIN, INCOMPLETE, add_finding, add_product, add_reporter, call, serving, submit


def split_and_merge_back(head, report):
    call(ADMIN, "PUT", f"/findings/{head}/reports/{report}")
    part = call(ADMIN, "POST", f"/findings/{head}/split", {"summary": "s", "report_ids": [report]})["id"]
    call(ADMIN, "POST", f"/findings/{part}/merge", {"into": head})
    return part


def fix(part, product):
    return call(ADMIN, "PUT", f"/findings/{part}/products/{product}/fix", {"version": "1"})["is_fixed"]


def standing(token, report):
    [shown] = call(token, "GET", f"/reports/{report}")["findings"]
    return shown["credit"], shown["is_fixed"]


def send_other_requests(head, part, is_fixed):
    """These leave the finding's parts, products and fixes as they were."""

    def triage(method, path, body=None):
        assert call(ADMIN, method, path, body)["is_fixed"] == is_fixed, (method, path)

    triage("GET", f"/findings/{part}")
    listed = call(ADMIN, "GET", f"/findings?is_fixed={str(is_fixed).lower()}")["items"]
    assert head in [each["id"] for each in listed]
    triage("PATCH", f"/findings/{head}", {"summary": "Reworded"})

    token = add_reporter("latecomer")
    report = submit(token, INCOMPLETE)
    link = f"/findings/{head}/reports/{report}"
    triage("PUT", link, {"question": "Which lid?"})
    call(token, "PATCH", f"/reports/{report}", {"impact": "i"})
    call(token, "POST", f"/reports/{report}/supplements", {"text": "The glass lid"})
    triage("PATCH", link, {"counts_from": 1})
    call(ADMIN, "PUT", f"/reports/{report}/promise", {"disclose_on": "2999-01-01"})
    call(ADMIN, "POST", f"/reports/{report}/reject")
    call(ADMIN, "POST", f"/reports/{report}/reinstate")
    assert standing(token, report) == ("duplicate", is_fixed)
    call(token, "POST", f"/reports/{report}/withdraw")
    triage("DELETE", link)

    call(ADMIN, "PUT", link, {"counts_from": 0})
    call(ADMIN, "POST", f"/findings/{head}/split", {"summary": "s", "report_ids": [report]})
    extra = f"/findings/{head}/products/{add_product(f'Extra {report}')}"
    assert not call(ADMIN, "PUT", extra)["is_fixed"]
    triage("DELETE", extra)

    triage("POST", f"/findings/{part}/separate")
    triage("POST", f"/findings/{part}/merge", {"into": head})
    triage("POST", f"/findings/{head}/merge", {"into": add_finding()})
    triage("POST", f"/findings/{head}/separate")


def large_finding(product_count, split_count):
    token, head = add_reporter("prolific"), add_finding()
    products = [add_product(f"Model {head}.{n}") for n in range(product_count)]
    for product in products:
        call(ADMIN, "PUT", f"/findings/{head}/products/{product}")
    reports = [submit(token) for _ in range(split_count)]
    part = [split_and_merge_back(head, report) for report in reports][-1]

    assert not any(fix(part, product) for product in products[:-1])
    send_other_requests(head, part, is_fixed=False)
    assert fix(part, products[-1])
    send_other_requests(head, part, is_fixed=True)

    assert standing(token, reports[0]) == ("first", True)
    call(token, "POST", f"/reports/{reports[0]}/withdraw")
    assert standing(token, reports[1]) == ("first", True)
    assert not call(ADMIN, "DELETE", f"/findings/{part}/products/{products[0]}/fix")["is_fixed"]
    assert standing(token, reports[1]) == ("first", False)


with serving():
    for size in sys.argv[1:] or ["500x50"]:
        large_finding(*map(int, size.split("x")))
