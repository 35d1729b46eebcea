# The suppliers' API

Both suppliers speak this API, each with its own items, hold periods and fees. Every call has the
header `Authorization: Bearer TOKEN` and a JSON body. An answer is a 200 with a JSON body whose
`status` says what it is. Amounts have at most two decimal places.

An *order* names an item and what it's needed for. `kind` is `rooms`, `car` or `meeting`. Rooms are
one for each traveler, from check-in to check-out. For the others, `to` is the last day of use.

    {"item": "grand", "currency": "USD",
     "need": {"kind": "rooms", "from": "2027-05-10", "to": "2027-05-13", "travelers": ["Ana", "Ben"]}}

*Terms* are for the whole order, in its currency. `cancel_fee` is the cost of canceling it once it's
confirmed. A `free_hold_seconds` of 0 means that there's no free hold.

    {"price": 1140.00, "cancel_fee": 380.00, "free_hold_seconds": 900}

## Quotes
`POST /quotes` takes an order, and changes nothing. The status is `available`, with the terms' fields
beside it, or `sold_out`. An unknown item gets a 404. A 410 to a quote also counts as an unknown item.

## Reservations
The caller makes up each reservation's reference, and calls `PUT /reservations/REFERENCE/ACTION`.
The body of `hold` and `confirm` is a *deal*, `{"order": …, "terms": …}`, and the others send `{}`.
The supplier gives exactly that deal, or refuses. It keeps to the terms from then on.

| Action | If the reference is new | If it's held | If it's confirmed |
|-|-|-|-|
| `hold` | holds it, or refuses | | |
| `confirm` | confirms it, or refuses | confirms it, or refuses | |
| `release` | records it as released | releases it | |
| `cancel` | records it as released | releases it | cancels it, for the fee |

In every other case nothing changes, so a call that's repeated, or that arrives late, does no harm.
The answer is always the reservation's state after the call:

| `status` | Other fields | |
|-|-|-|
| `held` | `deal`, `seconds_left` | |
| `confirmed` | `deal`, `code` | `code` is the confirmation code |
| `canceled` | `fee` | final |
| `sold_out`, `declined` | | refused, and final. `declined` is any other reason, such as payment |
| `terms_changed` | the new terms' fields | refused, and final |
| `expired`, `released` | | the hold has ended, and that's final |

Any other response, or none, leaves the outcome unknown, and the same call is made again.
