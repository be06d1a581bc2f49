#!/usr/bin/env python3
"""Runs two copies of the built server on one database, with many printers reporting at once and the
largest requests, and then checks the books. SCALE=10 makes the company ten times as large."""
import collections
import concurrent.futures
import datetime
import http.client
import json
import os
import secrets
import subprocess
import time

SCALE = int(os.environ.get("SCALE", "1"))
PORTS = [int(os.environ["PORT"]), int(os.environ["PORT"]) + 1]
ADMIN = secrets.token_hex(16)
COLORS = {"black": "K", "cyan": "C", "magenta": "M", "yellow": "Y"}
START = datetime.datetime.now(datetime.timezone.utc) - datetime.timedelta(days=60)


def call(method, path, body=None, token=ADMIN, copy=0):
    connection = http.client.HTTPConnection("127.0.0.1", PORTS[copy % 2], timeout=60)
    headers = {"authorization": f"Bearer {token}", "content-type": "application/json"}
    connection.request(method, path, None if body is None else json.dumps(body), headers)
    reply = connection.getresponse()
    text = reply.read()
    connection.close()
    assert reply.status < 300, (method, path, reply.status, text)
    return json.loads(text) if text.startswith(b"{") else None


def listed(path):
    items, page = [], call("GET", path)
    while page.get("next"):
        items += page["items"]
        page = call("GET", f"{path}{'&' if '?' in path else '?'}after={page['next']}")
    return items + page["items"]


def timed(name, work):
    began = time.monotonic()
    result = work()
    print(f"{name}: {time.monotonic() - began:.2f} s", flush=True)
    return result


def together(name, work, items):
    with concurrent.futures.ThreadPoolExecutor(16) as pool:
        return timed(f"{name}, {len(items)} of them", lambda: list(pool.map(work, items)))


def wait_until_up():
    for copy in range(2):
        for tries_left in reversed(range(300)):
            try:
                call("GET", "/buildings", copy=copy)
                break
            except OSError:
                assert tries_left, "the server didn't start"
                time.sleep(0.1)


def add_printer(floor, model=1):
    printer = call("POST", "/printers", {"name": "Printer", "model_id": model, "floor_id": floor})
    return printer["id"], call("POST", f"/printers/{printer['id']}/token")["token"]


def report_all(printers, day, page_count, level, colors=COLORS):
    reading = {
        "taken_at": (START + datetime.timedelta(days=day)).isoformat(),
        "page_count": page_count,
        "levels": {color: level for color in colors},
    }
    together(f"readings of {level}", lambda p: call("POST", "/readings", reading, p[1], p[0]), printers)


def totals():
    total = collections.Counter()
    for row in listed("/balance"):
        del row["sku"]
        assert 2 * row["delivered"] == sum(row.values()), row
        total.update(row)
    return total


def busy_printers():
    """Each floor has ten printers, and each building has five spares of each color on one floor."""
    for color, sku in COLORS.items():
        call("POST", "/cartridge-types", {"sku": sku, "color": color, "rated_pages": 3000})
    call("POST", "/models", {"name": "Color", "skus": list(COLORS.values())})
    floors = []
    for name in ["North", "South"]:
        building = call("POST", "/buildings", {"name": name})["id"]
        for level in range(5 * SCALE):
            floors.append(call("POST", "/floors", {"building_id": building, "name": str(level)})["id"])
        for sku in COLORS.values():
            call("POST", "/deliveries", {"floor_id": floors[-1], "sku": sku, "quantity": 5})
    printers = together("new printers", add_printer, floors * 10)
    slots, spares = len(printers) * 4, 40

    for day, level in [(0, 90), (1, 0), (2, 90)]:
        report_all(printers, day, 0, level)
    assert totals()["installed"] == 0 and listed("/orders") == []

    report_all(printers, 30, 2600, 4)
    assert len(listed("/needs")) == slots
    orders = listed("/orders?status=raised")
    assert len(orders) == slots - spares

    together("orders placed", lambda o: call("POST", f"/orders/{o['id']}/place", copy=o["id"]), orders)
    assert listed("/orders?status=raised") == []

    lots = [{"floor_id": floor, "sku": sku, "quantity": 10} for floor in floors for sku in COLORS.values()]
    together("deliveries", lambda lot: call("POST", "/deliveries", lot, copy=lot["floor_id"]), lots)
    assert len(listed("/orders?status=delivered")) == len(orders) and listed("/suggested-moves") == []

    report_all(printers, 31, 2600, 100)
    assert totals()["installed"] == slots and totals()["in_cupboards"] == spares
    assert listed("/needs") == []


def largest_requests():
    skus = [f"{n:040}" for n in range(100)]
    for sku in skus:
        call("POST", "/cartridge-types", {"sku": sku, "color": "black", "rated_pages": 10_000_000})
    model = timed("largest model", lambda: call("POST", "/models", {"name": "é" * 100, "skus": skus}))

    lot = {"sku": skus[0], "quantity": 1000}
    timed("largest delivery", lambda: call("POST", "/deliveries", {"floor_id": 1, **lot}))
    timed("largest count", lambda: call("POST", "/counts", {"floor_id": 2, **lot}))
    move = timed("largest move", lambda: call("POST", "/moves", {"from_floor_id": 1, "to_floor_id": 2, **lot}))
    timed("its arrival", lambda: call("POST", f"/moves/{move['id']}/arrive"))
    assert [row["quantity"] for row in listed("/stranded")] == [2000]
    timed("largest write-off", lambda: call("POST", "/write-offs", {"floor_id": 2, **lot}))
    assert totals()["written_off"] == 1000

    call("POST", "/moves", {"from_floor_id": 2, "to_floor_id": 3, **lot})
    count = {"floor_id": 3, "sku": skus[0], "quantity": 2000}
    assert timed("largest count of a move", lambda: call("POST", "/counts", count))["found"] == 1000
    before, late = totals(), {"floor_id": 3, "arrived_at": START.isoformat(), **lot}
    timed("largest late delivery, all found", lambda: call("POST", "/deliveries", late))
    assert totals() == before
    timed("largest late delivery, all gone", lambda: call("POST", "/deliveries", late))
    assert totals() == before + collections.Counter(delivered=1000, written_off=1000)

    call("POST", "/deliveries", {"floor_id": 2, "sku": skus[0], "quantity": 1})
    installed = totals()["installed"]
    printers = [add_printer(2, model["id"])]
    report_all(printers, 0, 0, 1, ["black"])
    report_all(printers, 1, 10_000_000_000, 26, ["black"])
    assert totals()["installed"] == installed + 1

    for path in ["/forecasts", "/spares", "/stranded", "/replacements", "/balance", "/orders"]:
        timed(f"GET {path}", lambda: call("GET", path))


def many_doubts():
    """Ten printers get 1,000 cartridges from nowhere, and 120 cupboards could have given each."""
    skus = [f"D{n}" for n in range(10)]
    for sku in skus:
        call("POST", "/cartridge-types", {"sku": sku, "color": "black", "rated_pages": 3000})
    model = call("POST", "/models", {"name": "Doubtful", "skus": skus})["id"]
    building = call("POST", "/buildings", {"name": "East"})["id"]
    home, *others = [call("POST", "/floors", {"building_id": building, "name": str(n)})["id"] for n in range(13)]
    cupboards = [{"floor_id": floor, "sku": sku} for floor in others for sku in skus]
    for cupboard in cupboards:
        call("POST", "/deliveries", {**cupboard, "quantity": 1})
    call("POST", "/deliveries", {**cupboards[0], "quantity": 1000})

    def replace_often(printer):
        for n, level in enumerate([50, 100] * 100 + [20, 45]):
            taken_at = (START + datetime.timedelta(minutes=n)).isoformat()
            reading = {"taken_at": taken_at, "page_count": n // 2 * 3000, "levels": {"black": level}}
            call("POST", "/readings", reading, printer[1], printer[0])

    together("printers replaced 100 times", replace_often, [add_printer(home, model) for _ in range(10)])
    shown = {"claimed": 0, "reasons": ["untraced", "unexplained_rise"]}
    checks = timed("GET /checks, in two pages", lambda: listed("/checks"))
    assert checks == [{**c, **shown, "quantity": 1001 if c == cupboards[0] else 1} for c in cupboards]

    before = totals()
    answer = timed("largest trace", lambda: call("POST", "/counts", {**cupboards[0], "quantity": 0}))
    assert answer == {"found": 0, "missing": 1001, "traced": 1000}
    assert totals() - before == collections.Counter(installed=1000, written_off=1)
    assert [check["reasons"] for check in listed("/checks")] == [["unexplained_rise"]] * 119


def largest_voids():
    """A delivery of 1,000 closes every order in a building, and is voided with each of its effects."""
    call("POST", "/cartridge-types", {"sku": "V", "color": "black", "rated_pages": 3000})
    model = call("POST", "/models", {"name": "Voided", "skus": ["V"]})["id"]
    building = call("POST", "/buildings", {"name": "West"})["id"]
    floor = call("POST", "/floors", {"building_id": building, "name": "1"})["id"]
    printers = [add_printer(floor, model) for _ in range(100 * SCALE)]
    report_all(printers, 0, 0, 4, ["black"])
    orders = f"/orders?floor_id={floor}"
    for order in listed(orders):
        call("POST", f"/orders/{order['id']}/place")
    placed, before, lot = listed(orders), totals(), {"floor_id": floor, "sku": "V", "quantity": 1000}

    def void(name, delivery):
        assert timed(name, lambda: call("POST", f"/deliveries/{delivery['id']}/void", copy=1))["is_void"]

    delivery = call("POST", "/deliveries", lot)
    assert listed(f"{orders}&status=placed") == []
    void("largest void", delivery)
    assert totals() == before and listed(orders) == placed

    delivery = call("POST", "/deliveries", lot)
    call("POST", "/counts", {**lot, "quantity": 0})
    void("largest void, all written off", delivery)
    assert totals() == before and listed(f"{orders}&status=placed") == placed

    call("POST", "/counts", lot)
    before, late = totals(), {**lot, "arrived_at": START.isoformat()}
    void("largest void, all matched", call("POST", "/deliveries", late))
    first = call("POST", "/deliveries", late)
    assert totals() == before

    _, third = [call("POST", "/deliveries", late) for _ in range(2)]
    void("largest void, all another copy's write-offs", third)
    void("largest void, all matched again", first)
    assert totals() == before

    delivery = call("POST", "/deliveries", lot)
    call("POST", "/counts", {**lot, "quantity": 2000})
    for _ in placed:
        call("POST", "/deliveries", {**lot, "quantity": 1})
    before = totals()
    void("largest void, all counted, with each order taken over", delivery)
    assert totals() == before and listed(f"{orders}&status=placed") == []


servers = [
    subprocess.Popen([os.environ["PROGRAM"]], env={**os.environ, "ADMIN_TOKEN": ADMIN, "PORT": str(port)})
    for port in PORTS
]
try:
    wait_until_up()
    busy_printers()
    largest_requests()
    many_doubts()
    largest_voids()
finally:
    for server in servers:
        server.terminate()
        server.wait()
