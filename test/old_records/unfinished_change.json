{"start":{"id":"e0b293ed-a06d-48d1-b5c5-f6c34301336e","addresses":["https://a.example/","https://b.example/"],"fingerprints":["77a8f2e0782f083803537a7c77abe691adffb9d78271c07138978e27612df83b","77a8f2e0782f083803537a7c77abe691adffb9d78271c07138978e27612df83b"],"draft":{"currency":"USD","max_cancellation_fees":200.0,"travelers":[{"name":"Ana","arrive":"2027-05-10","leave":"2027-05-13"},{"name":"Ben","arrive":"2027-05-10","leave":"2027-05-13"}],"pieces":[{"name":"hotel","kind":"rooms","from":"2027-05-10","to":"2027-05-13","choices":[{"supplier":"a","item":"grand"},{"supplier":"b","item":"inn"}]},{"name":"car","kind":"car","from":"2027-05-10","to":"2027-05-13","travelers":["Ana"],"choices":[{"supplier":"b","item":"wagon"},{"supplier":"a","item":"van"}]},{"name":"workshop","kind":"meeting","from":"2027-05-11","to":"2027-05-11","choices":[{"supplier":"b","item":"loft"},{"supplier":"a","item":"boardroom"}]}]},"quotes":[[{"status":"available","price":1140.0,"cancel_fee":380.0,"free_hold_seconds":900},{"status":"available","price":810.0,"cancel_fee":135.0,"free_hold_seconds":120}],[{"status":"available","price":210.0,"cancel_fee":25.0,"free_hold_seconds":120},{"status":"available","price":285.0,"cancel_fee":40.0,"free_hold_seconds":900}],[{"status":"available","price":400.0,"cancel_fee":100.0,"free_hold_seconds":0},{"status":"available","price":520.0,"cancel_fee":150.0,"free_hold_seconds":900}]]},"events":[{"step":{"action":"hold","piece":0,"choice":0}},{"reply":{"piece":0,"answer":{"status":"held","deal":{"order":{"item":"grand","need":{"kind":"rooms","from":"2027-05-10","to":"2027-05-13","travelers":["Ana","Ben"]},"currency":"USD"},"terms":{"price":1140.0,"cancel_fee":380.0,"free_hold_seconds":900}},"seconds_left":900},"at":"2027-01-07T12:32:34.905485Z"}},{"step":{"action":"hold","piece":1,"choice":0}},{"reply":{"piece":1,"answer":{"status":"held","deal":{"order":{"item":"wagon","need":{"kind":"car","from":"2027-05-10","to":"2027-05-13","travelers":["Ana"]},"currency":"USD"},"terms":{"price":210.0,"cancel_fee":25.0,"free_hold_seconds":120}},"seconds_left":120},"at":"2027-01-07T12:32:34.908103Z"}},{"step":{"action":"confirm","piece":1,"choice":0}},{"reply":{"piece":1,"answer":{"status":"confirmed","deal":{"order":{"item":"wagon","need":{"kind":"car","from":"2027-05-10","to":"2027-05-13","travelers":["Ana"]},"currency":"USD"},"terms":{"price":210.0,"cancel_fee":25.0,"free_hold_seconds":120}},"code":"C-wagon"},"at":"2027-01-07T12:32:34.910733Z"}},{"step":{"action":"confirm","piece":2,"choice":0}},{"reply":{"piece":2,"answer":{"status":"confirmed","deal":{"order":{"item":"loft","need":{"kind":"meeting","from":"2027-05-11","to":"2027-05-11","travelers":["Ana","Ben"]},"currency":"USD"},"terms":{"price":400.0,"cancel_fee":100.0,"free_hold_seconds":0}},"code":"C-loft"},"at":"2027-01-07T12:32:34.912880Z"}},{"step":{"action":"confirm","piece":0,"choice":0}},{"reply":{"piece":0,"answer":{"status":"confirmed","deal":{"order":{"item":"grand","need":{"kind":"rooms","from":"2027-05-10","to":"2027-05-13","travelers":["Ana","Ben"]},"currency":"USD"},"terms":{"price":1140.0,"cancel_fee":380.0,"free_hold_seconds":900}},"code":"C-grand"},"at":"2027-01-07T12:32:34.914903Z"}}],"later":["recheck",{"checked":{"piece":0,"answer":{"status":"confirmed","deal":{"order":{"item":"grand","need":{"kind":"rooms","from":"2027-05-10","to":"2027-05-13","travelers":["Ana","Ben"]},"currency":"USD"},"terms":{"price":1140.0,"cancel_fee":380.0,"free_hold_seconds":900}},"code":"C-grand"},"at":"2027-01-07T12:32:34.921739Z"}},{"checked":{"piece":1,"answer":{"status":"confirmed","deal":{"order":{"item":"wagon","need":{"kind":"car","from":"2027-05-10","to":"2027-05-13","travelers":["Ana"]},"currency":"USD"},"terms":{"price":210.0,"cancel_fee":25.0,"free_hold_seconds":120}},"code":"C-wagon"},"at":"2027-01-07T12:32:34.923919Z"}},{"checked":{"piece":2,"answer":{"status":"confirmed","deal":{"order":{"item":"loft","need":{"kind":"meeting","from":"2027-05-11","to":"2027-05-11","travelers":["Ana","Ben"]},"currency":"USD"},"terms":{"price":400.0,"cancel_fee":100.0,"free_hold_seconds":0}},"code":"C-loft"},"at":"2027-01-07T12:32:34.926592Z"}},{"change":{"draft":{"currency":"USD","max_cancellation_fees":200.0,"travelers":[{"name":"Ana","arrive":"2027-05-10","leave":"2027-05-13"}],"pieces":[{"name":"hotel","kind":"rooms","from":"2027-05-10","to":"2027-05-13","choices":[{"supplier":"a","item":"grand"},{"supplier":"b","item":"inn"}]},{"name":"car","kind":"car","from":"2027-05-10","to":"2027-05-13","travelers":["Ana"],"choices":[{"supplier":"b","item":"wagon"},{"supplier":"a","item":"van"}]},{"name":"workshop","kind":"meeting","from":"2027-05-11","to":"2027-05-11","choices":[{"supplier":"b","item":"loft"},{"supplier":"a","item":"boardroom"}]}]},"quotes":[[{"status":"available","price":1140.0,"cancel_fee":380.0,"free_hold_seconds":900},{"status":"available","price":810.0,"cancel_fee":135.0,"free_hold_seconds":120}]],"accepted":380.0}},{"ledger":{"step":{"action":"hold","piece":0,"choice":0}}},{"ledger":{"reply":{"piece":0,"answer":{"status":"held","deal":{"order":{"item":"grand","need":{"kind":"rooms","from":"2027-05-10","to":"2027-05-13","travelers":["Ana"]},"currency":"USD"},"terms":{"price":1140.0,"cancel_fee":380.0,"free_hold_seconds":900}},"seconds_left":900},"at":"2027-01-07T12:32:34.933552Z"}}},{"ledger":{"step":{"action":"confirm","piece":0,"choice":0}}}]}
