#!/usr/bin/env python3
"""Times the built page in Chromium, with an order of 1,980 units and routes of 60 bands.

A step's time is what the page's own thread spent on it, so a busy machine doesn't fail the test.
"""
import functools
import http.server
import json
import os
import shutil
import subprocess
import tempfile
import threading
import time

HELPERS = """
var all = query => [...document.querySelectorAll(query)];
var texts = query => all(query).map(it => it.textContent);
var labeled = label => document.querySelector(`[aria-label="${label}"]`);
var show = name => all(".tile strong").find(it => it.textContent == name).click();
var standing = name => texts(".standing")[texts(".tile strong").indexOf(name)];
var options = () => texts(".option :is(.service, .parcel-count, .price)").join(", ");
var hear = shop => {
  localStorage.shop = JSON.stringify(shop);
  dispatchEvent(new StorageEvent("storage", { key: "shop", storageArea: localStorage }));
};
var type = (label, text) => {
  labeled(label).value = text;
  for (const name of ["input", "change"]) {
    labeled(label).dispatchEvent(new Event(name, { bubbles: true }));
  }
};
"""
DRAWN = "new Promise(done => requestAnimationFrame(() => setTimeout(done)))"

# These ids are those in site/src/rules/example.stet.
POST, COURIER, MAINLAND = 21, 22, 32
SURCHARGE_ON_PART_1 = {"id": 900, "rule": {"surcharge": [[COURIER], [1001], 2]}}


class QuietHandler(http.server.SimpleHTTPRequestHandler):
    def log_message(self, *_):
        pass


class Tab:
    """Chromium's one tab, driven over its debugging pipe."""

    def __init__(self, profile):
        path = os.environ.get("CHROME_PATH") or shutil.which("chromium")
        flags = ["--headless", "--no-sandbox", "--window-size=1400,900", "--remote-debugging-pipe"]
        self.chromium = subprocess.Popen(
            ["sh", "-c", 'exec "$@" 3<&0 4>&1 >/dev/null 2>&1', "sh", path, *flags,
             f"--user-data-dir={profile}"],
            stdin=subprocess.PIPE, stdout=subprocess.PIPE)
        self.session, self.calls, self.unread = {}, 0, b""
        target = self.call("Target.createTarget", url="about:blank")
        self.session = self.call("Target.attachToTarget", flatten=True, **target)
        self.call("Performance.enable", timeDomain="threadTicks")

    def call(self, method, **params):
        self.calls += 1
        request = {"id": self.calls, "method": method, "params": params, **self.session}
        self.chromium.stdin.write(json.dumps(request).encode() + b"\0")
        self.chromium.stdin.flush()
        while True:
            while b"\0" not in self.unread:
                more = self.chromium.stdout.read1()
                assert more, "Chromium has gone"
                self.unread += more
            message, self.unread = self.unread.split(b"\0", 1)
            reply = json.loads(message)
            if reply.get("id") == self.calls:
                assert "result" in reply, reply
                return reply["result"]

    def run(self, code):
        reply = self.call(
            "Runtime.evaluate", expression=HELPERS + code, awaitPromise=True, returnByValue=True)
        assert "exceptionDetails" not in reply, reply
        return reply["result"].get("value")

    def visit(self, address):
        self.call("Page.navigate", url=address)
        deadline = time.monotonic() + 120
        while not self.run("all('.standing').length"):
            assert time.monotonic() < deadline, "the page didn't load"
            time.sleep(0.05)

    def seconds(self):
        """How long the thread has worked since the page began to load."""
        self.run(DRAWN)
        metrics = self.call("Performance.getMetrics")["metrics"]
        return next(it["value"] for it in metrics if it["name"] == "TaskDuration")

    def close(self):
        self.session = {}
        self.call("Browser.close")
        self.chromium.wait()


def is_about_route(clause, kind):
    """Whether it's an allow, rates or free clause that names the Mainland, where Wholesale goes."""
    if kind not in clause["rule"]:
        return False
    first, second, *_ = clause["rule"][kind]
    return MAINLAND in (first if kind == "allow" else second)


def add_wholesale(shop):
    lines = []
    for i in range(1, 21):
        size = {"length": 3 + i % 6, "width": 2 + i % 5, "height": 1 + i % 3}
        shop["products"].append(
            {"id": 1000 + i, "name": f"Part {i}", "weight": (10 + i) / 1000, "size": size,
             "price": 3})
        lines.append({"product": 1000 + i, "quantity": 99})
    bands = [{"up_to": half / 2, "price": 3 + half / 2} for half in range(1, 61)]
    for clause in shop["clauses"]:
        if is_about_route(clause, "rates"):
            services, destinations, _ = clause["rule"]["rates"]
            clause["rule"]["rates"] = [services, destinations, bands]
    shop["orders"].append({"id": 48, "name": "Wholesale", "destination": MAINLAND, "lines": lines})


def unrelated_edits(shop):
    """Changes each thing that Wholesale's packing can't depend on, and yields what it was."""
    for product in shop["products"]:
        if not product["name"].startswith("Part "):
            product["weight"] += 1
            yield f"reweigh {product['name']}"
    for service in shop["services"]:
        if service["id"] not in (POST, COURIER):
            service["max_weight"] += 1
            yield f"raise the limit of {service['name']}"
    for thing in shop["destinations"] + shop["orders"]:
        thing["name"] += " again"
        yield f"rename {thing['name']}"
    for clause in shop["clauses"]:
        is_its_own = any(is_about_route(clause, kind) for kind in ("allow", "rates", "free"))
        if not is_its_own and clause != SURCHARGE_ON_PART_1:
            clause["is_on"] = False
            yield f"switch off {json.dumps(clause['rule'])[:60]}"
    shop["currency"] = "euro"
    yield "change the currency"


def report(name, seconds, limit):
    print(f"{seconds:6.2f} s  {name}", flush=True)
    assert seconds <= limit, f"that should take {limit} s at most"


def play(tab, address):
    def step(name, limit, code, question, answer):
        before = tab.seconds()
        tab.run(code)
        report(name, tab.seconds() - before, limit)
        assert tab.run(question) == answer, tab.run(question)

    tab.visit(address)
    for label in ("One more Cookbook", "One fewer Cookbook"):
        tab.run(f"labeled('{label}').click(); {DRAWN}")
    shop = json.loads(tab.run("localStorage.shop"))
    add_wholesale(shop)
    tab.run(f"localStorage.shop = {json.dumps(json.dumps(shop))}; document.body.remove()")
    tab.visit(address)
    report("load the shop", tab.seconds(), 10)

    wholesale = "Standard post, 4 parcels, Free, Courier, 3 parcels, $52.00"
    step("step a quantity in Housewarming", 1, "labeled('One more Cookbook').click()",
         "texts('.option .price')", ["$30.00", "$33.50"])
    step("open the Cargo bike's prices", 1, "labeled('Edit: Price Cargo bike to Town').click()",
         "texts('.preview p')", ["None of your sample orders."])
    step("type a digit there", 1, "type('Price of band 1', '6')",
         "texts('.impact > *')", ["Guest room", "Cargo bike: $5.00 → $6.00"])
    step("save it", 1, "all('dialog .primary')[0].click()",
         "standing('Guest room')", "From $6.00")
    step("show Wholesale", 10, "show('Wholesale')", "options()", wholesale)
    step("rename it", 1, "type('Order name', 'Trade')",
         "[texts('.tile strong').at(-1), options()]", ["Trade", wholesale])
    step("change one of its quantities", 10, "labeled('One fewer Part 7').click()",
         "all('.block').length", 1979)

    # To mark this clause, the page has to pack Wholesale without it too.
    shop = json.loads(tab.run("localStorage.shop"))
    shop["clauses"].append(SURCHARGE_ON_PART_1)
    step("add a surcharge on it", 10, f"hear({json.dumps(shop)})", "all('.clause').length", 16)
    for name in unrelated_edits(shop):
        step(name, 1, f"hear({json.dumps(shop)})", "all('.block').length", 1979)
    assert tab.run("options()") == "Standard post, 4 parcels, Free, Courier, 3 parcels, €54.00"


def main():
    handler = functools.partial(QuietHandler, directory=os.environ["SITE"])
    server = http.server.ThreadingHTTPServer(("127.0.0.1", 0), handler)
    threading.Thread(target=server.serve_forever, daemon=True).start()
    with tempfile.TemporaryDirectory(ignore_cleanup_errors=True) as profile:
        tab = Tab(profile)
        try:
            play(tab, f"http://127.0.0.1:{server.server_port}/")
        finally:
            tab.close()


if __name__ == "__main__":
    main()
