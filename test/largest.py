#!/usr/bin/env python3
"""Takes the built server through the longest plan, paid a day at a time and read only at the end.

Then it does that for a second account, moves all of its payments away, and moves one back.
Each account's kit is swapped out and put back along the way. A third account has five reversed codes
ahead of all its own, and pays off without having typed any.
"""
import hmac
import http.client
import json
import os
import random
import subprocess
import time

DAYS = 3650
TOKEN = "olive-0123456789abcdef"


class Kit:
    """The hardware, as README.md describes it."""

    def __init__(self, serial):
        self.serial = serial
        self.secret = serial.encode().ljust(64, b".")
        self.last, self.days, self.is_unlocked = 0, 0, False
        call("/kits", {"serial": serial, "secret": self.secret.hex()})

    def sign(self, message):
        mac = hmac.digest(self.secret, message.encode(), "sha256")
        return f"{int.from_bytes(mac[:8], 'big') % 10**8:08}"

    def enter(self, digits):
        number, value, high, low = digits.split()
        if high + low != self.sign(f"code {number} {value}") or not 0 < int(number) - self.last <= 5:
            return False
        self.last = int(number)
        if value == "9999":
            self.is_unlocked = True
        else:
            self.days += int(value)
        return True

    def reading(self):
        check = self.sign(f"display {self.last:04} {self.days:04}")
        return {"last_code": self.last, "total_days": self.days, "check": check}


def start():
    tokens = {"OFFICE_TOKENS": f"olive:{TOKEN}", "AGENT_TOKENS": "amos:amos-0123456789abcdef"}
    server = subprocess.Popen([os.environ["PROGRAM"]], env=os.environ | tokens, stdout=subprocess.PIPE)
    assert server.stdout.readline(), "the server didn't start"
    return server


def call(path, body=None, is_timed=True):
    began = time.monotonic()
    connection = http.client.HTTPConnection("127.0.0.1", int(os.environ["PORT"]), timeout=30)
    headers = {"authorization": f"Bearer {TOKEN}", "content-type": "application/json"}
    connection.request("POST" if body else "GET", path, body and json.dumps(body), headers)
    response = connection.getresponse()
    reply = json.load(response)
    connection.close()
    assert response.status in (200, 201), (path, response.status, reply)
    if is_timed:
        print(f"{path}: {time.monotonic() - began:.3f} s")
    return reply


def pay_for_day(day, account="A1"):
    payment = {"receipt": f"{account}-{day}", "account": account, "amount": 10**8}
    return call("/payments", payment, is_timed=False)["code"]["digits"]


def move(receipt, account, is_timed=True):
    body = {"to_account": account, "new_receipt": f"{receipt}-M"}
    return call(f"/payments/{receipt}/reversal", body, is_timed)


server = start()
try:
    first, second = Kit("SK-1"), Kit("SK-2")
    call("/accounts", {"id": "A1", "kit": "SK-1", "daily_price": 10**8, "days": DAYS})
    codes = [pay_for_day(day) for day in range(1, DAYS)]

    # Losing about two in five leaves the most ways to explain the reading.
    chance = random.Random(1)
    for number, digits in enumerate(codes, 1):
        if chance.random() < 0.6 or number - first.last == 5:
            assert first.enter(digits)

    states = call(f"/kits/SK-1/states?from={first.last - 199}&limit=200")["states"]
    assert first.days in states[-1]["total_days"]
    settlement = call("/kits/SK-1/readings", first.reading())
    assert settlement["days_replaced"] == first.last - first.days

    server.kill()
    server.wait()
    server = start()
    assert call(f"/kits/SK-1/codes?from={first.last + 1}")["codes"] == settlement["to_type"]
    assert all(first.enter(code["digits"]) for code in settlement["to_type"])
    assert not any(first.enter(digits) for digits in codes)
    assert first.days == DAYS - 1

    unlock = pay_for_day(DAYS)
    assert second.enter(call("/accounts/A1/swaps", {"kit": "SK-2"})["unlock"]["digits"])
    assert second.is_unlocked
    assert call("/accounts/A1/swaps", {"kit": "SK-1"})["unlock"]["digits"] == unlock
    call("/accounts/A1/swaps", {"kit": "SK-2"})
    account = call("/kits/SK-1/retirement", {"reading": first.reading()})["account"]
    assert account["days"]["used"] == DAYS - 1 and account["days_covered_by_unlock"] == 1

    third = Kit("SK-3")
    call("/accounts", {"id": "A2", "kit": "SK-3", "daily_price": 10**8, "days": DAYS})
    codes = [pay_for_day(day, "A2") for day in range(1, DAYS)]
    for day in reversed(range(1, DAYS)):
        account = move(f"A2-{day}", "A1", is_timed=day == 1)["account"]
    assert account["days_advanced"] == DAYS - 1

    call("/accounts/A2/swaps", {"kit": Kit("SK-4").serial})
    assert call("/accounts/A2/swaps", {"kit": "SK-3"})["shillings"] == account["shillings"]
    repaid = move("A2-1-M", "A2")["moved"]
    assert [code["digits"] for code in repaid["resend"]] == codes
    assert call("/payments/A2-1-M-M") == repaid
    assert third.enter(codes[4])
    settlement = call("/kits/SK-3/readings", third.reading())
    assert settlement["days_cancelled"] == 4 and settlement["account"]["days_advanced"] == DAYS - 6

    fourth = Kit("SK-5")
    call("/accounts", {"id": "A3", "kit": "SK-5", "daily_price": 10**8, "days": DAYS})
    codes = [pay_for_day(day, "A3") for day in range(1, DAYS)]
    for day in range(1, 6):
        move(f"A3-{day}", "A1", is_timed=False)
    for day in range(1, 7):
        paid = call("/payments", {"receipt": f"AGAIN-{day}", "account": "A3", "amount": 10**8})
    assert [code["digits"] for code in call("/payments/AGAIN-1")["resend"][:-1]] == codes

    assert call("/accounts/A3") == paid["account"]
    steps = [code["digits"] for code in paid["account"]["before_unlock"]]
    assert steps == codes[4::5] and not fourth.enter(paid["code"]["digits"])
    assert all(fourth.enter(digits) for digits in steps + [paid["code"]["digits"]])
    assert fourth.is_unlocked
finally:
    server.kill()
    server.wait()
