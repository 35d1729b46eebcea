{
  "currency": "USD",
  "max_cancellation_fees": 200,
  "travelers": [
    {"name": "Ana", "arrive": "2027-05-10", "leave": "2027-05-13"},
    {"name": "Ben", "arrive": "2027-05-10", "leave": "2027-05-13"}
  ],
  "pieces": [
    {
      "name": "hotel", "kind": "rooms", "from": "2027-05-10", "to": "2027-05-13",
      "choices": [{"supplier": "a", "item": "grand"}, {"supplier": "b", "item": "inn"}]
    },
    {
      "name": "car", "kind": "car", "from": "2027-05-10", "to": "2027-05-13",
      "travelers": ["Ana"],
      "choices": [{"supplier": "b", "item": "wagon"}, {"supplier": "a", "item": "van"}]
    },
    {
      "name": "workshop", "kind": "meeting", "from": "2027-05-11", "to": "2027-05-11",
      "choices": [{"supplier": "b", "item": "loft"}, {"supplier": "a", "item": "boardroom"}]
    }
  ]
}
