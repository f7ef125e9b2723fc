# Solar Unlock Codes

An HTTP service that turns payments into keypad codes for offline solar kits. It tracks every state
that a kit could be in, works out from a reading of its display what was skipped, and replaces it.
It returns the codes, and leaves texting them to its caller.

## Running it

    stet build
    OFFICE_TOKENS=olive:[REDACTED] AGENT_TOKENS=amos:[REDACTED] tmp/main

Each setting is a comma-separated list of `name:token`. Use long random tokens of your own. It
listens on `HOST`:`PORT` (127.0.0.1:8080), and saves in `DATA` (data/), which holds the kits' secrets.

    office() { curl -H 'authorization: Bearer [REDACTED]' "127.0.0.1:8080$1" --json "$2"; }
    office /kits '{"serial":"SK-1","secret":"000102030405060708090a0b0c0d0e0f"}'
    office /accounts '{"id":"A1","kit":"SK-1","daily_price":50,"days":365}'
    office /payments '{"receipt":"R1","account":"A1","amount":350}'
    office /payments '{"receipt":"R2","account":"A1","amount":150}'
    office /kits/SK-1/readings '{"last_code":2,"total_days":3,"check":"16635291"}'

That reading shows that the first code was skipped, so its reply has a new code for seven days.

| Route | Who | What it does |
|-|-|-|
| `POST /kits` | office | Registers hardware and its factory secret |
| `POST /accounts` | office | Sells a kit, for `days` times `daily_price` shillings |
| `POST /payments` | office | Returns the code that a payment buys. A repeated receipt gets the same code |
| `POST /accounts/:id/swaps` | office | Installs `{"kit":"SK-2"}`, with an unlock if it's paid off |
| `POST /kits/:serial/retirement` | office | Moves an old kit's unused days to the new one. Send its final `{"reading":{…}}`, or `{"unused_days":3}` if its display is dead |
| `POST /kits/:serial/readings` | agents too | Replaces skipped days, and lists the codes `to_type`, in order |
| `GET /accounts/:id` | agents too | Shows the money, the days, the kits and any unlock |
| `GET /kits/:serial/codes` | agents too | Lists codes, to send lost ones again |
| `GET /kits/:serial/states` | agents too | Lists all that the display could show |

Both lists take `from` (a code's number) and `limit`, and return the `next` page's `from`.

A day is *used* once a kit is known to have accepted it, *waiting* while it may still be accepted,
and *replaced* once it can't be. So `issued = used + waiting + replaced`, and
`days_bought = used + waiting + days_covered_by_unlock`. The last is 0 until the kit is paid off.

## The kit

A code is `NNNN DDDD SSSS SSSS`: its number, its days (9999 unlocks), and the signature of
`code NNNN DDDD`. A kit accepts it if the number is one to five above its last. Its display shows
that last number, the total of the days that it has accepted, and the signature of
`display NNNN DDDD`. A signature is the first eight bytes of the HMAC-SHA-256 under the kit's secret,
big-endian, modulo 10^8.

## What's checked, and how

**Proved:**
- An account's days add up to exactly what it paid for. Each payment's code has the days that it
  bought, or is the unlock if it reached the price.
- Only days on settled codes are replaced. A reading settles just the codes that the kit has passed,
  and a kit that follows the rule above never accepts one of those.
- The states worked out from the waiting codes are exactly those that some order of typing leads to,
  and a checked reading of a kit that isn't retired is accepted exactly if it's one of them.
- An account that's paid in full has an unlock as the last code of its current kit, through any
  swaps. No other account has one.
- No route changes a payment or a secret, and an account's total is the sum of its payments.

**Checked on every change:** an account keeps its plan, kits and codes, no kit is on two accounts,
and no two kits have the same secret.

**Only tested:** the digits and check digits, that the window is five codes, which codes are named as
skipped, who may call what, repeated receipts, what the routes pass in and send back, races, crashes
and the largest plan. Random households also type the routes' codes into model kits, and have to end
up with just the days that they paid for.

**Taken on trust:** that a retired kit is really out of use, and that its last reading or estimate is right.
