{"start":{"id":"0466c183-f828-40d5-a5a1-436ed82b8169","addresses":["https://a.example/","https://b.example/"],"fingerprints":["ebb0d0530556230925f5f1353ef82916aaa2d9457dda6f5f66de747511ab9101","ebb0d0530556230925f5f1353ef82916aaa2d9457dda6f5f66de747511ab9101"],"draft":{"currency":"USD","max_cancellation_fees":200.0,"travelers":[{"name":"Ana","arrive":"2027-05-10","leave":"2027-05-13"},{"name":"Ben","arrive":"2027-05-10","leave":"2027-05-13"}],"pieces":[{"name":"hotel","kind":"rooms","from":"2027-05-10","to":"2027-05-13","choices":[{"supplier":"a","item":"grand"},{"supplier":"b","item":"inn"}]},{"name":"car","kind":"car","from":"2027-05-10","to":"2027-05-13","travelers":["Ana"],"choices":[{"supplier":"b","item":"wagon"},{"supplier":"a","item":"van"}]},{"name":"workshop","kind":"meeting","from":"2027-05-11","to":"2027-05-11","choices":[{"supplier":"b","item":"loft"},{"supplier":"a","item":"boardroom"}]}]},"quotes":[[{"status":"available","price":1140.0,"cancel_fee":380.0,"free_hold_seconds":900},{"status":"available","price":810.0,"cancel_fee":135.0,"free_hold_seconds":120}],[{"status":"available","price":210.0,"cancel_fee":25.0,"free_hold_seconds":120},{"status":"available","price":285.0,"cancel_fee":40.0,"free_hold_seconds":900}],[{"status":"available","price":400.0,"cancel_fee":100.0,"free_hold_seconds":0},{"status":"available","price":520.0,"cancel_fee":150.0,"free_hold_seconds":900}]]},"events":[{"step":{"action":"hold","piece":0,"choice":0}},{"reply":{"piece":0,"answer":{"status":"held","deal":{"order":{"item":"grand","need":{"kind":"rooms","from":"2027-05-10","to":"2027-05-13","travelers":["Ana","Ben"]},"currency":"USD"},"terms":{"price":1140.0,"cancel_fee":380.0,"free_hold_seconds":900}},"seconds_left":900},"at":"2027-01-07T12:32:34.837795Z"}},{"step":{"action":"hold","piece":1,"choice":0}},{"reply":{"piece":1,"answer":{"status":"held","deal":{"order":{"item":"wagon","need":{"kind":"car","from":"2027-05-10","to":"2027-05-13","travelers":["Ana"]},"currency":"USD"},"terms":{"price":210.0,"cancel_fee":25.0,"free_hold_seconds":120}},"seconds_left":120},"at":"2027-01-07T12:32:34.840984Z"}},{"step":{"action":"confirm","piece":1,"choice":0}},{"reply":{"piece":1,"answer":{"status":"confirmed","deal":{"order":{"item":"wagon","need":{"kind":"car","from":"2027-05-10","to":"2027-05-13","travelers":["Ana"]},"currency":"USD"},"terms":{"price":210.0,"cancel_fee":25.0,"free_hold_seconds":120}},"code":"C-wagon"},"at":"2027-01-07T12:32:34.843828Z"}},{"step":{"action":"confirm","piece":2,"choice":0}},{"reply":{"piece":2,"answer":{"status":"confirmed","deal":{"order":{"item":"loft","need":{"kind":"meeting","from":"2027-05-11","to":"2027-05-11","travelers":["Ana","Ben"]},"currency":"USD"},"terms":{"price":400.0,"cancel_fee":100.0,"free_hold_seconds":0}},"code":"C-loft"},"at":"2027-01-07T12:32:34.846180Z"}},{"step":{"action":"confirm","piece":0,"choice":0}},{"reply":{"piece":0,"answer":{"status":"confirmed","deal":{"order":{"item":"grand","need":{"kind":"rooms","from":"2027-05-10","to":"2027-05-13","travelers":["Ana","Ben"]},"currency":"USD"},"terms":{"price":1140.0,"cancel_fee":380.0,"free_hold_seconds":900}},"code":"C-grand"},"at":"2027-01-07T12:32:34.848985Z"}}],"later":["recheck",{"checked":{"piece":0,"answer":{"status":"confirmed","deal":{"order":{"item":"grand","need":{"kind":"rooms","from":"2027-05-10","to":"2027-05-13","travelers":["Ana","Ben"]},"currency":"USD"},"terms":{"price":1140.0,"cancel_fee":380.0,"free_hold_seconds":900}},"code":"C-grand"},"at":"2027-01-07T12:32:34.856785Z"}},{"checked":{"piece":1,"answer":{"status":"confirmed","deal":{"order":{"item":"wagon","need":{"kind":"car","from":"2027-05-10","to":"2027-05-13","travelers":["Ana"]},"currency":"USD"},"terms":{"price":210.0,"cancel_fee":25.0,"free_hold_seconds":120}},"code":"C-wagon"},"at":"2027-01-07T12:32:34.859501Z"}},{"checked":{"piece":2,"answer":{"status":"confirmed","deal":{"order":{"item":"loft","need":{"kind":"meeting","from":"2027-05-11","to":"2027-05-11","travelers":["Ana","Ben"]},"currency":"USD"},"terms":{"price":400.0,"cancel_fee":100.0,"free_hold_seconds":0}},"code":"C-loft"},"at":"2027-01-07T12:32:34.861951Z"}},{"change":{"draft":{"currency":"USD","max_cancellation_fees":200.0,"travelers":[{"name":"Ana","arrive":"2027-05-17","leave":"2027-05-20"},{"name":"Ben","arrive":"2027-05-17","leave":"2027-05-20"}],"pieces":[{"name":"hotel","kind":"rooms","from":"2027-05-17","to":"2027-05-20","choices":[{"supplier":"a","item":"grand"},{"supplier":"b","item":"inn"}]},{"name":"car","kind":"car","from":"2027-05-17","to":"2027-05-20","travelers":["Ana"],"choices":[{"supplier":"b","item":"wagon"},{"supplier":"a","item":"van"}]},{"name":"workshop","kind":"meeting","from":"2027-05-18","to":"2027-05-18","choices":[{"supplier":"b","item":"loft"},{"supplier":"a","item":"boardroom"}]}]},"quotes":[[{"status":"available","price":1140.0,"cancel_fee":380.0,"free_hold_seconds":900},{"status":"available","price":810.0,"cancel_fee":135.0,"free_hold_seconds":120}],[{"status":"available","price":210.0,"cancel_fee":25.0,"free_hold_seconds":120},{"status":"available","price":285.0,"cancel_fee":40.0,"free_hold_seconds":900}],[{"status":"available","price":400.0,"cancel_fee":100.0,"free_hold_seconds":0},{"status":"available","price":520.0,"cancel_fee":150.0,"free_hold_seconds":900}]],"accepted":505.0}},{"ledger":{"step":{"action":"hold","piece":0,"choice":0}}},{"ledger":{"reply":{"piece":0,"answer":{"status":"held","deal":{"order":{"item":"grand","need":{"kind":"rooms","from":"2027-05-17","to":"2027-05-20","travelers":["Ana","Ben"]},"currency":"USD"},"terms":{"price":1140.0,"cancel_fee":380.0,"free_hold_seconds":900}},"seconds_left":900},"at":"2027-01-07T12:32:34.872855Z"}}},{"ledger":{"step":{"action":"hold","piece":1,"choice":0}}},{"ledger":{"reply":{"piece":1,"answer":{"status":"held","deal":{"order":{"item":"wagon","need":{"kind":"car","from":"2027-05-17","to":"2027-05-20","travelers":["Ana"]},"currency":"USD"},"terms":{"price":210.0,"cancel_fee":25.0,"free_hold_seconds":120}},"seconds_left":120},"at":"2027-01-07T12:32:34.875656Z"}}},{"ledger":{"step":{"action":"confirm","piece":1,"choice":0}}},{"ledger":{"reply":{"piece":1,"answer":{"status":"confirmed","deal":{"order":{"item":"wagon","need":{"kind":"car","from":"2027-05-17","to":"2027-05-20","travelers":["Ana"]},"currency":"USD"},"terms":{"price":210.0,"cancel_fee":25.0,"free_hold_seconds":120}},"code":"C-wagon"},"at":"2027-01-07T12:32:34.878355Z"}}},{"ledger":{"step":{"action":"confirm","piece":2,"choice":0}}},{"ledger":{"reply":{"piece":2,"answer":{"status":"confirmed","deal":{"order":{"item":"loft","need":{"kind":"meeting","from":"2027-05-18","to":"2027-05-18","travelers":["Ana","Ben"]},"currency":"USD"},"terms":{"price":400.0,"cancel_fee":100.0,"free_hold_seconds":0}},"code":"C-loft"},"at":"2027-01-07T12:32:34.881141Z"}}},{"ledger":{"step":{"action":"confirm","piece":0,"choice":0}}},{"ledger":{"reply":{"piece":0,"answer":{"status":"sold_out"},"at":"2027-01-07T12:32:34.883398Z"}}},{"ledger":{"step":{"action":"hold","piece":0,"choice":1}}},{"ledger":{"reply":{"piece":0,"answer":{"status":"held","deal":{"order":{"item":"inn","need":{"kind":"rooms","from":"2027-05-17","to":"2027-05-20","travelers":["Ana","Ben"]},"currency":"USD"},"terms":{"price":810.0,"cancel_fee":135.0,"free_hold_seconds":120}},"seconds_left":120},"at":"2027-01-07T12:32:34.885815Z"}}},{"ledger":{"step":{"action":"confirm","piece":0,"choice":1}}},{"ledger":{"reply":{"piece":0,"answer":{"status":"sold_out"},"at":"2027-01-07T12:32:34.887939Z"}}},{"ledger":{"give_up":{"no_choice_left":{"piece":0}}}},{"ledger":{"step":{"action":"cancel","piece":1,"choice":0}}},{"ledger":{"reply":{"piece":1,"answer":{"status":"canceled","fee":25.0},"at":"2027-01-07T12:32:34.890156Z"}}},{"ledger":{"step":{"action":"cancel","piece":2,"choice":0}}},{"ledger":{"reply":{"piece":2,"answer":{"status":"canceled","fee":100.0},"at":"2027-01-07T12:32:34.892230Z"}}}]}
