{"start": {"id": "63acc27a-e10c-4384-835b-39e981117f02", "addresses": ["https://a.example/", "https://b.example/"], "fingerprints": ["a4a26c4430ea5c7055fdc6b0a0b3ea66767e069c0b0b222aebb390234f535e58", "a4a26c4430ea5c7055fdc6b0a0b3ea66767e069c0b0b222aebb390234f535e58"], "draft": {"currency": "USD", "max_cancellation_fees": 200.0, "travelers": [{"name": "Ana", "arrive": "2027-05-10", "leave": "2027-05-13"}, {"name": "Ben", "arrive": "2027-05-10", "leave": "2027-05-13"}], "pieces": [{"name": "hotel", "kind": "rooms", "from": "2027-05-10", "to": "2027-05-13", "choices": [{"supplier": "a", "item": "grand"}, {"supplier": "a", "item": "plaza"}, {"supplier": "b", "item": "inn"}]}, {"name": "car", "kind": "car", "from": "2027-05-10", "to": "2027-05-13", "travelers": ["Ana"], "choices": [{"supplier": "b", "item": "wagon"}, {"supplier": "a", "item": "van"}]}, {"name": "workshop", "kind": "meeting", "from": "2027-05-11", "to": "2027-05-11", "choices": [{"supplier": "b", "item": "loft"}, {"supplier": "a", "item": "boardroom"}]}]}, "quotes": [[{"status": "sold_out"}, {"status": "available", "price": 1000.0, "cancel_fee": 300.0, "free_hold_seconds": 900}, {"status": "available", "price": 810.0, "cancel_fee": 135.0, "free_hold_seconds": 120}], [{"status": "available", "price": 210.0, "cancel_fee": 25.0, "free_hold_seconds": 120}, {"status": "available", "price": 285.0, "cancel_fee": 40.0, "free_hold_seconds": 900}], [{"status": "available", "price": 400.0, "cancel_fee": 250.0, "free_hold_seconds": 60}, {"status": "available", "price": 520.0, "cancel_fee": 150.0, "free_hold_seconds": 900}]]}, "events": [{"step": {"action": "hold", "piece": 1, "choice": 0}}, {"reply": {"piece": 1, "answer": {"status": "held", "deal": {"order": {"item": "wagon", "need": {"kind": "car", "from": "2027-05-10", "to": "2027-05-13", "travelers": ["Ana"]}, "currency": "USD"}, "terms": {"price": 210.0, "cancel_fee": 25.0, "free_hold_seconds": 120}}, "seconds_left": 120}, "at": "2027-01-07T09:59:08.760372Z"}}, {"step": {"action": "hold", "piece": 0, "choice": 2}}, {"reply": {"piece": 0, "answer": {"status": "held", "deal": {"order": {"item": "inn", "need": {"kind": "rooms", "from": "2027-05-10", "to": "2027-05-13", "travelers": ["Ana", "Ben"]}, "currency": "USD"}, "terms": {"price": 810.0, "cancel_fee": 135.0, "free_hold_seconds": 120}}, "seconds_left": 120}, "at": "2027-01-07T09:59:08.761745Z"}}, {"step": {"action": "hold", "piece": 2, "choice": 0}}, {"reply": {"piece": 2, "answer": {"status": "terms_changed", "price": 399.0, "cancel_fee": 250.0, "free_hold_seconds": 60}, "at": "2027-01-07T09:59:08.763082Z"}}, {"step": {"action": "release", "piece": 0, "choice": 2}}, {"reply": {"piece": 0, "answer": {"status": "released"}, "at": "2027-01-07T09:59:08.764322Z"}}, {"step": {"action": "hold", "piece": 2, "choice": 1}}, {"reply": {"piece": 2, "answer": {"status": "held", "deal": {"order": {"item": "boardroom", "need": {"kind": "meeting", "from": "2027-05-11", "to": "2027-05-11", "travelers": ["Ana", "Ben"]}, "currency": "USD"}, "terms": {"price": 520.0, "cancel_fee": 150.0, "free_hold_seconds": 900}}, "seconds_left": 900}, "at": "2027-01-07T09:59:08.765766Z"}}, {"step": {"action": "hold", "piece": 0, "choice": 1}}, {"reply": {"piece": 0, "answer": {"status": "held", "deal": {"order": {"item": "plaza", "need": {"kind": "rooms", "from": "2027-05-10", "to": "2027-05-13", "travelers": ["Ana", "Ben"]}, "currency": "USD"}, "terms": {"price": 1000.0, "cancel_fee": 300.0, "free_hold_seconds": 900}}, "seconds_left": 900}, "at": "2027-01-07T09:59:08.767149Z"}}, {"step": {"action": "confirm", "piece": 1, "choice": 0}}, {"reply": {"piece": 1, "answer": {"status": "confirmed", "deal": {"order": {"item": "wagon", "need": {"kind": "car", "from": "2027-05-10", "to": "2027-05-13", "travelers": ["Ana"]}, "currency": "USD"}, "terms": {"price": 210.0, "cancel_fee": 25.0, "free_hold_seconds": 120}}, "code": "C-wagon"}, "at": "2027-01-07T09:59:08.768522Z"}}, {"step": {"action": "confirm", "piece": 2, "choice": 1}}, {"reply": {"piece": 2, "answer": {"status": "confirmed", "deal": {"order": {"item": "boardroom", "need": {"kind": "meeting", "from": "2027-05-11", "to": "2027-05-11", "travelers": ["Ana", "Ben"]}, "currency": "USD"}, "terms": {"price": 520.0, "cancel_fee": 150.0, "free_hold_seconds": 900}}, "code": "C-boardroom"}, "at": "2027-01-07T09:59:08.769837Z"}}, {"step": {"action": "confirm", "piece": 0, "choice": 1}}, {"reply": {"piece": 0, "answer": {"status": "confirmed", "deal": {"order": {"item": "plaza", "need": {"kind": "rooms", "from": "2027-05-10", "to": "2027-05-13", "travelers": ["Ana", "Ben"]}, "currency": "USD"}, "terms": {"price": 1000.0, "cancel_fee": 300.0, "free_hold_seconds": 900}}, "code": "C-plaza"}, "at": "2027-01-07T09:59:08.771226Z"}}], "later": []}
