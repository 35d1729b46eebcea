# The suppliers' API

Both suppliers speak this API, each with its own items, hold periods and fees. Every call has the
header `Authorization: Bearer TOKEN` and a JSON body. An answer is a 200 with a JSON body whose
`status` says what it is. Amounts have at most two decimal places.

An *order* names an item and what it's needed for. `kind` is `rooms`, `car` or `meeting`. Rooms are
one for each traveler, from check-in to check-out. For the others, `to` is the last day of use.

    {"item": "grand", "currency": "USD",
     "need": {"kind": "rooms", "from": "2027-05-10", "to": "2027-05-13", "travelers": ["Ana", "Ben"]}}

*Terms* are for the whole order, in its currency. `cancel_fee` is the cost of canceling it once it's
confirmed. A `free_hold_seconds` of 0 means that there's no free hold.

    {"price": 1140.00, "cancel_fee": 380.00, "free_hold_seconds": 900}

## Quotes
`POST /quotes` takes an order, and changes nothing. The status is `available`, with the terms' fields
beside it, or `sold_out`. An unknown item gets a 404.
