{"start": {"id": "44cdacd7-8aae-49c6-b67e-c04c48a1a1c2", "addresses": ["https://a.example/", "https://b.example/"], "fingerprints": ["ba904c3cb25744614ccfb03474f563097307bf26d8aa01a4b53bfd7c4c42e7f8", "ba904c3cb25744614ccfb03474f563097307bf26d8aa01a4b53bfd7c4c42e7f8"], "draft": {"currency": "USD", "max_cancellation_fees": 200.0, "travelers": [{"name": "Ana", "arrive": "2027-05-10", "leave": "2027-05-13"}, {"name": "Ben", "arrive": "2027-05-10", "leave": "2027-05-13"}], "pieces": [{"name": "hotel", "kind": "rooms", "from": "2027-05-10", "to": "2027-05-13", "choices": [{"supplier": "a", "item": "grand"}, {"supplier": "b", "item": "inn"}]}, {"name": "car", "kind": "car", "from": "2027-05-10", "to": "2027-05-13", "travelers": ["Ana"], "choices": [{"supplier": "b", "item": "wagon"}, {"supplier": "a", "item": "van"}]}, {"name": "workshop", "kind": "meeting", "from": "2027-05-11", "to": "2027-05-11", "choices": [{"supplier": "b", "item": "loft"}, {"supplier": "a", "item": "boardroom"}]}]}, "quotes": [[{"status": "available", "price": 1140.0, "cancel_fee": 380.0, "free_hold_seconds": 900}, {"status": "available", "price": 810.0, "cancel_fee": 135.0, "free_hold_seconds": 120}], [{"status": "available", "price": 210.0, "cancel_fee": 25.0, "free_hold_seconds": 120}, {"status": "available", "price": 285.0, "cancel_fee": 40.0, "free_hold_seconds": 900}], [{"status": "available", "price": 400.0, "cancel_fee": 100.0, "free_hold_seconds": 0}, {"status": "available", "price": 520.0, "cancel_fee": 150.0, "free_hold_seconds": 900}]]}, "events": [{"step": {"action": "hold", "piece": 0, "choice": 0}}, {"reply": {"piece": 0, "answer": {"status": "held", "deal": {"order": {"item": "grand", "need": {"kind": "rooms", "from": "2027-05-10", "to": "2027-05-13", "travelers": ["Ana", "Ben"]}, "currency": "USD"}, "terms": {"price": 1140.0, "cancel_fee": 380.0, "free_hold_seconds": 900}}, "seconds_left": 900}, "at": "2027-01-07T09:58:50.663177Z"}}, {"step": {"action": "hold", "piece": 1, "choice": 0}}, {"reply": {"piece": 1, "answer": {"status": "held", "deal": {"order": {"item": "wagon", "need": {"kind": "car", "from": "2027-05-10", "to": "2027-05-13", "travelers": ["Ana"]}, "currency": "USD"}, "terms": {"price": 210.0, "cancel_fee": 25.0, "free_hold_seconds": 120}}, "seconds_left": 120}, "at": "2027-01-07T09:58:50.664734Z"}}, {"step": {"action": "confirm", "piece": 1, "choice": 0}}, {"reply": {"piece": 1, "answer": {"status": "confirmed", "deal": {"order": {"item": "wagon", "need": {"kind": "car", "from": "2027-05-10", "to": "2027-05-13", "travelers": ["Ana"]}, "currency": "USD"}, "terms": {"price": 210.0, "cancel_fee": 25.0, "free_hold_seconds": 120}}, "code": "C-wagon"}, "at": "2027-01-07T09:58:50.666627Z"}}, {"step": {"action": "confirm", "piece": 2, "choice": 0}}, {"reply": {"piece": 2, "answer": {"status": "confirmed", "deal": {"order": {"item": "loft", "need": {"kind": "meeting", "from": "2027-05-11", "to": "2027-05-11", "travelers": ["Ana", "Ben"]}, "currency": "USD"}, "terms": {"price": 400.0, "cancel_fee": 100.0, "free_hold_seconds": 0}}, "code": "C-loft"}, "at": "2027-01-07T09:58:50.668143Z"}}, {"step": {"action": "confirm", "piece": 0, "choice": 0}}, {"reply": {"piece": 0, "answer": {"status": "confirmed", "deal": {"order": {"item": "grand", "need": {"kind": "rooms", "from": "2027-05-10", "to": "2027-05-13", "travelers": ["Ana", "Ben"]}, "currency": "USD"}, "terms": {"price": 1140.0, "cancel_fee": 380.0, "free_hold_seconds": 900}}, "code": "C-grand"}, "at": "2027-01-07T09:58:50.669831Z"}}], "later": ["recheck", {"checked": {"piece": 0, "answer": {"status": "confirmed", "deal": {"order": {"item": "grand", "need": {"kind": "rooms", "from": "2027-05-10", "to": "2027-05-13", "travelers": ["Ana", "Ben"]}, "currency": "USD"}, "terms": {"price": 1140.0, "cancel_fee": 380.0, "free_hold_seconds": 900}}, "code": "C-grand"}, "at": "2027-01-07T09:58:50.674875Z"}}, {"checked": {"piece": 1, "answer": {"status": "confirmed", "deal": {"order": {"item": "wagon", "need": {"kind": "car", "from": "2027-05-10", "to": "2027-05-13", "travelers": ["Ana"]}, "currency": "USD"}, "terms": {"price": 210.0, "cancel_fee": 25.0, "free_hold_seconds": 120}}, "code": "C-wagon"}, "at": "2027-01-07T09:58:50.676429Z"}}, {"checked": {"piece": 2, "answer": {"status": "confirmed", "deal": {"order": {"item": "loft", "need": {"kind": "meeting", "from": "2027-05-11", "to": "2027-05-11", "travelers": ["Ana", "Ben"]}, "currency": "USD"}, "terms": {"price": 400.0, "cancel_fee": 100.0, "free_hold_seconds": 0}}, "code": "C-loft"}, "at": "2027-01-07T09:58:50.677903Z"}}, {"change": {"draft": {"currency": "USD", "max_cancellation_fees": 200.0, "travelers": [{"name": "Ana", "arrive": "2027-05-10", "leave": "2027-05-13"}], "pieces": [{"name": "hotel", "kind": "rooms", "from": "2027-05-10", "to": "2027-05-13", "choices": [{"supplier": "a", "item": "grand"}, {"supplier": "b", "item": "inn"}]}, {"name": "car", "kind": "car", "from": "2027-05-10", "to": "2027-05-13", "travelers": ["Ana"], "choices": [{"supplier": "b", "item": "wagon"}, {"supplier": "a", "item": "van"}]}, {"name": "workshop", "kind": "meeting", "from": "2027-05-11", "to": "2027-05-12", "choices": [{"supplier": "b", "item": "loft"}, {"supplier": "a", "item": "boardroom"}]}]}, "quotes": [[{"status": "available", "price": 1140.0, "cancel_fee": 380.0, "free_hold_seconds": 900}, {"status": "available", "price": 810.0, "cancel_fee": 135.0, "free_hold_seconds": 120}], [{"status": "available", "price": 400.0, "cancel_fee": 100.0, "free_hold_seconds": 0}, {"status": "available", "price": 520.0, "cancel_fee": 150.0, "free_hold_seconds": 900}]], "accepted": 480.0}}, {"ledger": {"step": {"action": "hold", "piece": 0, "choice": 0}}}, {"ledger": {"reply": {"piece": 0, "answer": {"status": "held", "deal": {"order": {"item": "grand", "need": {"kind": "rooms", "from": "2027-05-10", "to": "2027-05-13", "travelers": ["Ana"]}, "currency": "USD"}, "terms": {"price": 1140.0, "cancel_fee": 380.0, "free_hold_seconds": 900}}, "seconds_left": 900}, "at": "2027-01-07T09:58:50.684436Z"}}}, {"ledger": {"step": {"action": "confirm", "piece": 1, "choice": 0}}}, {"ledger": {"reply": {"piece": 1, "answer": {"status": "confirmed", "deal": {"order": {"item": "loft", "need": {"kind": "meeting", "from": "2027-05-11", "to": "2027-05-12", "travelers": ["Ana"]}, "currency": "USD"}, "terms": {"price": 400.0, "cancel_fee": 100.0, "free_hold_seconds": 0}}, "code": "C-loft"}, "at": "2027-01-07T09:58:50.686227Z"}}}, {"ledger": {"step": {"action": "confirm", "piece": 0, "choice": 0}}}, {"ledger": {"reply": {"piece": 0, "answer": {"status": "confirmed", "deal": {"order": {"item": "grand", "need": {"kind": "rooms", "from": "2027-05-10", "to": "2027-05-13", "travelers": ["Ana"]}, "currency": "USD"}, "terms": {"price": 1140.0, "cancel_fee": 380.0, "free_hold_seconds": 900}}, "code": "C-grand"}, "at": "2027-01-07T09:58:50.687950Z"}}}, "recheck", {"checked": {"piece": 0, "answer": {"status": "confirmed", "deal": {"order": {"item": "grand", "need": {"kind": "rooms", "from": "2027-05-10", "to": "2027-05-13", "travelers": ["Ana"]}, "currency": "USD"}, "terms": {"price": 1140.0, "cancel_fee": 380.0, "free_hold_seconds": 900}}, "code": "C-grand"}, "at": "2027-01-07T09:58:59.854383Z"}}, {"checked": {"piece": 1, "answer": {"status": "confirmed", "deal": {"order": {"item": "wagon", "need": {"kind": "car", "from": "2027-05-10", "to": "2027-05-13", "travelers": ["Ana"]}, "currency": "USD"}, "terms": {"price": 210.0, "cancel_fee": 25.0, "free_hold_seconds": 120}}, "code": "C-wagon"}, "at": "2027-01-07T09:58:59.855840Z"}}, {"checked": {"piece": 2, "answer": {"status": "canceled", "fee": 100.0}, "at": "2027-01-07T09:58:59.857123Z"}}, "recheck", {"checked": {"piece": 0, "answer": {"status": "confirmed", "deal": {"order": {"item": "grand", "need": {"kind": "rooms", "from": "2027-05-10", "to": "2027-05-13", "travelers": ["Ana"]}, "currency": "USD"}, "terms": {"price": 1140.0, "cancel_fee": 380.0, "free_hold_seconds": 900}}, "code": "C-grand"}, "at": "2027-01-07T09:58:59.861263Z"}}, {"checked": {"piece": 1, "answer": {"status": "confirmed", "deal": {"order": {"item": "wagon", "need": {"kind": "car", "from": "2027-05-10", "to": "2027-05-13", "travelers": ["Ana"]}, "currency": "USD"}, "terms": {"price": 210.0, "cancel_fee": 25.0, "free_hold_seconds": 120}}, "code": "C-wagon"}, "at": "2027-01-07T09:58:59.863002Z"}}, "recheck", {"checked": {"piece": 0, "answer": {"status": "confirmed", "deal": {"order": {"item": "grand", "need": {"kind": "rooms", "from": "2027-05-10", "to": "2027-05-13", "travelers": ["Ana"]}, "currency": "USD"}, "terms": {"price": 1140.0, "cancel_fee": 380.0, "free_hold_seconds": 900}}, "code": "C-grand"}, "at": "2027-01-07T09:58:59.869082Z"}}, {"checked": {"piece": 1, "answer": {"status": "confirmed", "deal": {"order": {"item": "wagon", "need": {"kind": "car", "from": "2027-05-10", "to": "2027-05-13", "travelers": ["Ana"]}, "currency": "USD"}, "terms": {"price": 210.0, "cancel_fee": 25.0, "free_hold_seconds": 120}}, "code": "C-wagon"}, "at": "2027-01-07T09:58:59.870831Z"}}, {"change": {"draft": {"currency": "USD", "max_cancellation_fees": 200.0, "travelers": [{"name": "Ana", "arrive": "2027-05-10", "leave": "2027-05-13"}], "pieces": [{"name": "hotel", "kind": "rooms", "from": "2027-05-10", "to": "2027-05-13", "choices": [{"supplier": "a", "item": "grand"}, {"supplier": "b", "item": "inn"}]}, {"name": "car", "kind": "car", "from": "2027-05-10", "to": "2027-05-13", "travelers": ["Ana"], "choices": [{"supplier": "b", "item": "wagon"}, {"supplier": "a", "item": "van"}]}, {"name": "workshop", "kind": "meeting", "from": "2027-05-11", "to": "2027-05-12", "choices": [{"supplier": "b", "item": "loft"}, {"supplier": "a", "item": "boardroom"}]}]}, "quotes": [[{"status": "available", "price": 400.0, "cancel_fee": 100.0, "free_hold_seconds": 0}, {"status": "available", "price": 520.0, "cancel_fee": 150.0, "free_hold_seconds": 900}]], "accepted": 0.0}}, {"ledger": {"step": {"action": "confirm", "piece": 0, "choice": 0}}}, {"ledger": {"reply": {"piece": 0, "answer": {"status": "confirmed", "deal": {"order": {"item": "loft", "need": {"kind": "meeting", "from": "2027-05-11", "to": "2027-05-12", "travelers": ["Ana"]}, "currency": "USD"}, "terms": {"price": 400.0, "cancel_fee": 100.0, "free_hold_seconds": 0}}, "code": "C-loft"}, "at": "2027-01-07T09:58:59.876087Z"}}}, "recheck", {"checked": {"piece": 0, "answer": {"status": "canceled", "fee": 380.0}, "at": "2027-01-07T09:59:08.742016Z"}}, {"checked": {"piece": 1, "answer": {"status": "confirmed", "deal": {"order": {"item": "wagon", "need": {"kind": "car", "from": "2027-05-10", "to": "2027-05-13", "travelers": ["Ana"]}, "currency": "USD"}, "terms": {"price": 210.0, "cancel_fee": 25.0, "free_hold_seconds": 120}}, "code": "C-wagon"}, "at": "2027-01-07T09:59:08.743843Z"}}, {"checked": {"piece": 2, "answer": {"status": "confirmed", "deal": {"order": {"item": "loft", "need": {"kind": "meeting", "from": "2027-05-11", "to": "2027-05-12", "travelers": ["Ana"]}, "currency": "USD"}, "terms": {"price": 400.0, "cancel_fee": 100.0, "free_hold_seconds": 0}}, "code": "C-loft"}, "at": "2027-01-07T09:59:08.745331Z"}}, {"dropped": {"piece": 0, "answer": {"status": "canceled", "fee": 380.0}, "at": "2027-01-07T09:59:08.747183Z"}}, {"dropped": {"piece": 1, "answer": {"status": "canceled", "fee": 100.0}, "at": "2027-01-07T09:59:08.748938Z"}}]}
