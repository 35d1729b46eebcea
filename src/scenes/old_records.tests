// Records that earlier versions wrote. Those in test/old_records/ must always open as they do here.
import server/scenarios { CommandResult, Peers, read_file, run_command, write_file }
import ../fakes { FakeSuppliers }
import ../main { book_until, edit_trip, expect_refusal, leave_ben_without_a_room, with_trip }
import ../samples {
  booked_record, change_fell_through_record, cheaper_loft_record, glitch_record,
  left_standing_record, lost_kept_piece_record, one_address_record, overpriced_record,
  second_change_record, stalled_record, too_dear_record, unfinished_cancel_all_record,
  unfinished_change_record,
}

with scenarios
with Peers = FakeSuppliers()

// ## Records from earlier versions

test "an older record with a larger rise still opens" {
  with_trip(() => {
    write_file("denver/record.json", overpriced_record)
    expect run_command("status denver") == CommandResult {
      stdout: """
        The trip is booked.
          hotel: grand from supplier a, confirmation C-grand
            2 rooms from 2027-05-10 to 2027-05-13, for Ana, Ben
            114,000.00 USD, 380.00 USD to cancel
          car: wagon from supplier b, confirmation C-wagon
            a car from 2027-05-10 to 2027-05-13, for Ana
            210.00 USD, 25.00 USD to cancel
          workshop: loft from supplier b, confirmation C-loft
            a meeting space on 2027-05-11, for Ana, Ben
            400.00 USD, 100.00 USD to cancel
        Total price: 114,610.00 USD
        Along the way:
          hotel: grand from supplier a: changed to 114,000.00 USD, 380.00 USD to cancel

        """,
    }
  })
}

fn remove_fingerprints() {
  saved = read_file("denver/record.json") else panic("the booking has begun")
  (head, some(rest)) = saved.cut_text(`"fingerprints"`) else panic("a new record has them")
  (_, some(tail)) = rest.cut_text("],") else panic("they're a list")
  write_file("denver/record.json", head + tail)
}

test "an older record's token is fixed for a supplier that's first tried now" {
  with_trip(() => {
    book_until("held grand")
    remove_fingerprints()
    Peers.token_b = "token-new"
    expect run_command("SUPPLIER_B_TOKEN=token-new book denver").exit_code == 0

    Peers.token_a = "token-new"
    refused = run_command("SUPPLIER_A_TOKEN=token-new change denver")
    expect refused.exit_code == 2 and refused.stderr.contains("for supplier b, the token")
    both = "SUPPLIER_A_TOKEN=token-new SUPPLIER_B_TOKEN=token-new"
    expect run_command("{both} change denver").exit_code == 0
  })
}

test "an older record goes on with any token" {
  with_trip(() => {
    book_until("confirmed wagon")
    remove_fingerprints()
    Peers.token_b = "token-new"
    expect run_command("SUPPLIER_B_TOKEN=token-new {each("book", "cancel")} denver").exit_code == 0
  })
}

test "plan doesn't say that nothing was reserved while the wagon is confirmed" {
  with_trip(() => {
    write_file("denver/record.json", stalled_record)
    for item in ["wagon", "van"] { Peers.market.items[item].is_sold_out = true }
    run = run_command("plan denver")
    expect run.stdout == "" and run.exit_code == 2 and run.stderr.contains("`wholetrip status`")

    expect run_command("status denver") == CommandResult {
      exit_code: 3,
      stdout: """
        The trip isn't booked yet.
          hotel: grand from supplier a: held for free until 2027-01-06T14:59:26.481866Z (reference b0143f7f-b424-490e-9b9e-2be9af5a5ca5-0)
          car: wagon from supplier b: confirmed as C-wagon, 25.00 USD to cancel (reference b0143f7f-b424-490e-9b9e-2be9af5a5ca5-2)
          workshop: loft from supplier b: may be confirmed, 100.00 USD to cancel (reference b0143f7f-b424-490e-9b9e-2be9af5a5ca5-6)
        Lost in fees: 0.00 USD, of a limit of 200.00 USD
        This isn't settled. Run `wholetrip book` again to go on.

        """,
    }
  })
}

test "cancel-all counts a confirm whose outcome is unknown, even in an older record" {
  with_trip(() => {
    expect run_command("cancel-all denver --accept-fees 0").exit_code == 2
    write_file("denver/record.json", stalled_record)
    expect run_command("SUPPLIER_A_URL= cancel-all denver")
      == CommandResult { exit_code: 1, stdout: "Fees to accept: 125.00 USD\n" }
  })
}

test "an older record's fees and edits are judged without the suppliers' settings" {
  with_trip(() => {
    write_file("denver/record.json", booked_record)
    expect run_command("SUPPLIER_A_URL= cancel-all denver --accept-fees 504.99")
      == CommandResult { exit_code: 1, stdout: "Fees to accept: 505.00 USD\n" }

    mistake = each("currency", "Ben")
    if mistake == "currency" { edit_trip("USD", "EUR") } else { leave_ben_without_a_room() }
    expect_refusal("change denver --accept-fees 505", mistake)
  })
}

// ## Records that earlier faults left behind

test "a record of a choice that was passed over after one try still says what happened" {
  with_trip(() => {
    write_file("denver/record.json", glitch_record)
    expect run_command("status denver") == CommandResult {
      exit_code: 1,
      stdout: """
        The trip fell through: no choice for hotel is available.
          hotel: grand from supplier a: passed over, no answer
          hotel: grand from supplier a: released for free
          hotel: inn from supplier b (alternative 1): sold out
          car: wagon from supplier b: canceled for 25.00 USD
          workshop: loft from supplier b: canceled for 100.00 USD
        Lost in fees: 125.00 USD, of a limit of 200.00 USD

        """,
    }
  })
}

test "a record of old rooms that were canceled after their replacement still says what happened" {
  with_trip(() => {
    write_file("denver/record.json", second_change_record)
    expect run_command("status denver") == CommandResult {
      exit_code: 3,
      stdout: """
        The trip isn't booked, since someone else has canceled part of it.
        Booked pieces:
          hotel: grand from supplier a: canceled by someone else, for 380.00 USD
          car: wagon from supplier b: confirmed as C-wagon, 25.00 USD to cancel (reference 44cdacd7-8aae-49c6-b67e-c04c48a1a1c2-2)
          workshop: loft from supplier b: confirmed as C-loft, 100.00 USD to cancel (reference 44cdacd7-8aae-49c6-b67e-c04c48a1a1c2-31)
        Canceled earlier:
          hotel: grand from supplier a: canceled for 380.00 USD
          workshop: loft from supplier b: canceled for 100.00 USD
          workshop: loft from supplier b: canceled by someone else, for 100.00 USD
        Lost in fees: 960.00 USD
        This isn't settled. Run `wholetrip change` to replace or drop what was canceled.

        """,
    }
  })
}

test "a record of a first choice that was dropped for getting cheaper still says what happened" {
  with_trip(() => {
    write_file("denver/record.json", cheaper_loft_record)
    expect run_command("status denver") == CommandResult {
      stdout: """
        The trip is booked.
          hotel: plaza from supplier a (alternative 1), confirmation C-plaza
            2 rooms from 2027-05-10 to 2027-05-13, for Ana, Ben
            1,000.00 USD, 300.00 USD to cancel
          car: wagon from supplier b, confirmation C-wagon
            a car from 2027-05-10 to 2027-05-13, for Ana
            210.00 USD, 25.00 USD to cancel
          workshop: boardroom from supplier a (alternative 1), confirmation C-boardroom
            a meeting space on 2027-05-11, for Ana, Ben
            520.00 USD, 150.00 USD to cancel
        Total price: 1,730.00 USD
        Along the way:
          hotel: grand from supplier a: sold out
          hotel: inn from supplier b (alternative 2): released for free
          workshop: loft from supplier b: changed to 399.00 USD, 250.00 USD to cancel

        """,
    }
  })
}

test "a record with old rooms left standing still counts their fee" {
  with_trip(() => {
    write_file("denver/record.json", left_standing_record)
    expect run_command("cancel-all denver")
      == CommandResult { exit_code: 1, stdout: "Fees to accept: 505.00 USD\n" }
  })
}

// ## Records of each stage in a trip's life

test "a record of a change that fell through shows the booked trip, and what was lost" {
  with_trip(() => {
    write_file("denver/record.json", change_fell_through_record)
    expect run_command("status denver") == CommandResult {
      stdout: """
        The trip is booked.
          hotel: grand from supplier a, confirmation C-grand
            2 rooms from 2027-05-10 to 2027-05-13, for Ana, Ben
            1,140.00 USD, 380.00 USD to cancel
          car: wagon from supplier b, confirmation C-wagon
            a car from 2027-05-10 to 2027-05-13, for Ana
            210.00 USD, 25.00 USD to cancel
          workshop: loft from supplier b, confirmation C-loft
            a meeting space on 2027-05-11, for Ana, Ben
            400.00 USD, 100.00 USD to cancel
        Total price: 1,750.00 USD
        Canceled earlier:
          car: wagon from supplier b: canceled for 25.00 USD
          workshop: loft from supplier b: canceled for 100.00 USD
        Lost in fees: 125.00 USD

        """,
    }
  })
}

test "a record of an unfinished change shows both hotels, and counts both their fees" {
  with_trip(() => {
    write_file("denver/record.json", unfinished_change_record)
    expect run_command("status denver") == CommandResult {
      exit_code: 3,
      stdout: """
        The change isn't finished.
        Booked pieces:
          hotel: grand from supplier a: confirmed as C-grand, 380.00 USD to cancel (reference e0b293ed-a06d-48d1-b5c5-f6c34301336e-0)
          car: wagon from supplier b: confirmed as C-wagon, 25.00 USD to cancel (reference e0b293ed-a06d-48d1-b5c5-f6c34301336e-2)
          workshop: loft from supplier b: confirmed as C-loft, 100.00 USD to cancel (reference e0b293ed-a06d-48d1-b5c5-f6c34301336e-6)
        New pieces:
          hotel: grand from supplier a: may be confirmed, 380.00 USD to cancel (reference e0b293ed-a06d-48d1-b5c5-f6c34301336e-14)
        Lost in fees: 0.00 USD
        This isn't settled. Run `wholetrip change` again to go on.

        """,
    }

    expect run_command("cancel-all denver --accept-fees 884.99")
      == CommandResult { exit_code: 1, stdout: "Fees to accept: 885.00 USD\n" }
  })
}

test "a record of a change that has lost a kept piece says to call it off" {
  with_trip(() => {
    write_file("denver/record.json", lost_kept_piece_record)
    expect run_command("status denver") == CommandResult {
      exit_code: 3,
      stdout: """
        The change isn't finished.
        Booked pieces:
          hotel: grand from supplier a: confirmed as C-grand, 380.00 USD to cancel (reference c0372b93-d8fc-4adc-9a0b-346ed39cd82c-0)
          car: wagon from supplier b: canceled by someone else, for 25.00 USD
          workshop: loft from supplier b: confirmed as C-loft, 100.00 USD to cancel (reference c0372b93-d8fc-4adc-9a0b-346ed39cd82c-6)
        New pieces:
          hotel: grand from supplier a: may be confirmed, 380.00 USD to cancel (reference c0372b93-d8fc-4adc-9a0b-346ed39cd82c-14)
        Lost in fees: 25.00 USD
        This isn't settled, and the change can't be finished.
        Run `wholetrip cancel` to call it off, and then `wholetrip change` again.

        """,
    }
  })
}

test "a record of a booking that's too dear to undo says to ask the suppliers" {
  with_trip(() => {
    write_file("denver/record.json", too_dear_record)
    expect run_command("status denver") == CommandResult {
      exit_code: 3,
      stdout: """
        The trip is being undone: you called it off.
          hotel: grand from supplier a: confirmed as C-grand, 380.00 USD to cancel (reference 71587907-f23b-454a-a1ce-3c964e523be6-0)
          car: wagon from supplier b: canceled by someone else, for 25.00 USD
          workshop: loft from supplier b: confirmed as C-loft, 100.00 USD to cancel (reference 71587907-f23b-454a-a1ce-3c964e523be6-6)
        Lost in fees: 25.00 USD, of a limit of 200.00 USD
        Canceling the rest would cost 480.00 USD, which is over the limit.
        This isn't settled. Ask the suppliers about what's still confirmed.
        Run `wholetrip cancel` again if they cancel any of it.

        """,
    }
  })
}

test "a record of an unfinished cancel-all points out a fee above the agreed one" {
  with_trip(() => {
    write_file("denver/record.json", unfinished_cancel_all_record)
    expect run_command("status denver") == CommandResult {
      exit_code: 3,
      stdout: """
        The trip is being canceled.
          hotel: grand from supplier a: may not be canceled yet, 380.00 USD to cancel (reference 9aafc035-3cd9-4b5e-a86b-d401a3d0774f-0)
          car: wagon from supplier b: canceled for 30.00 USD, though the agreed fee was 25.00 USD (reference 9aafc035-3cd9-4b5e-a86b-d401a3d0774f-2)
          workshop: loft from supplier b: canceled for 100.00 USD
        Lost in fees: 130.00 USD
        This isn't settled. Run `wholetrip cancel-all` again to go on.

        """,
    }
  })
}

test "a record that has lost an address is refused as damaged" {
  with_trip(() => {
    write_file("denver/record.json", one_address_record)
    run = run_command("status denver")
    expect run.exit_code == 2 and run.stdout == "" and run.stderr.contains("damaged")
  })
}
