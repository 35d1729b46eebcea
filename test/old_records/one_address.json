{"start":{"id":"9556292b-a995-46c6-8f4c-b4e8d7747926","addresses":["https://a.example/"],"fingerprints":["a9a3a175cf770f0c5a93eec9dad5f648d684d30d753962c70868e7c9f6e64a6b","a9a3a175cf770f0c5a93eec9dad5f648d684d30d753962c70868e7c9f6e64a6b"],"draft":{"currency":"USD","max_cancellation_fees":200.0,"travelers":[{"name":"Ana","arrive":"2027-05-10","leave":"2027-05-13"},{"name":"Ben","arrive":"2027-05-10","leave":"2027-05-13"}],"pieces":[{"name":"hotel","kind":"rooms","from":"2027-05-10","to":"2027-05-13","choices":[{"supplier":"a","item":"grand"},{"supplier":"b","item":"inn"}]},{"name":"car","kind":"car","from":"2027-05-10","to":"2027-05-13","travelers":["Ana"],"choices":[{"supplier":"b","item":"wagon"},{"supplier":"a","item":"van"}]},{"name":"workshop","kind":"meeting","from":"2027-05-11","to":"2027-05-11","choices":[{"supplier":"b","item":"loft"},{"supplier":"a","item":"boardroom"}]}]},"quotes":[[{"status":"available","price":1140.0,"cancel_fee":380.0,"free_hold_seconds":900},{"status":"available","price":810.0,"cancel_fee":135.0,"free_hold_seconds":120}],[{"status":"available","price":210.0,"cancel_fee":25.0,"free_hold_seconds":120},{"status":"available","price":285.0,"cancel_fee":40.0,"free_hold_seconds":900}],[{"status":"available","price":400.0,"cancel_fee":100.0,"free_hold_seconds":0},{"status":"available","price":520.0,"cancel_fee":150.0,"free_hold_seconds":900}]]},"events":[{"step":{"action":"hold","piece":0,"choice":0}},{"reply":{"piece":0,"answer":{"status":"held","deal":{"order":{"item":"grand","need":{"kind":"rooms","from":"2027-05-10","to":"2027-05-13","travelers":["Ana","Ben"]},"currency":"USD"},"terms":{"price":1140.0,"cancel_fee":380.0,"free_hold_seconds":900}},"seconds_left":900},"at":"2027-01-07T12:32:35.068146Z"}},{"step":{"action":"hold","piece":1,"choice":0}},{"reply":{"piece":1,"answer":{"status":"held","deal":{"order":{"item":"wagon","need":{"kind":"car","from":"2027-05-10","to":"2027-05-13","travelers":["Ana"]},"currency":"USD"},"terms":{"price":210.0,"cancel_fee":25.0,"free_hold_seconds":120}},"seconds_left":120},"at":"2027-01-07T12:32:35.070042Z"}},{"step":{"action":"confirm","piece":1,"choice":0}},{"reply":{"piece":1,"answer":{"status":"confirmed","deal":{"order":{"item":"wagon","need":{"kind":"car","from":"2027-05-10","to":"2027-05-13","travelers":["Ana"]},"currency":"USD"},"terms":{"price":210.0,"cancel_fee":25.0,"free_hold_seconds":120}},"code":"C-wagon"},"at":"2027-01-07T12:32:35.071729Z"}},{"step":{"action":"confirm","piece":2,"choice":0}},{"reply":{"piece":2,"answer":{"status":"confirmed","deal":{"order":{"item":"loft","need":{"kind":"meeting","from":"2027-05-11","to":"2027-05-11","travelers":["Ana","Ben"]},"currency":"USD"},"terms":{"price":400.0,"cancel_fee":100.0,"free_hold_seconds":0}},"code":"C-loft"},"at":"2027-01-07T12:32:35.073911Z"}},{"step":{"action":"confirm","piece":0,"choice":0}},{"reply":{"piece":0,"answer":{"status":"confirmed","deal":{"order":{"item":"grand","need":{"kind":"rooms","from":"2027-05-10","to":"2027-05-13","travelers":["Ana","Ben"]},"currency":"USD"},"terms":{"price":1140.0,"cancel_fee":380.0,"free_hold_seconds":900}},"code":"C-grand"},"at":"2027-01-07T12:32:35.075798Z"}}],"later":[]}
