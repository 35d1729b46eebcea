# Whole Trip Booking

`wholetrip` books the rooms, car and meeting space of one trip, all of them or none.
