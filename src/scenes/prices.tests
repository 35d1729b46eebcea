// Prices and fees that change after the quote.
import server/scenarios { Peers, run_command }
import ../fakes { FakeSuppliers }
import ../main {
  a_week_later, book_denver, book_until, confirmed_items, run_accepting, with_trip, write_trip,
}
import ../market { Item }
import ../trip { Choice, Money }

with scenarios
with Peers = FakeSuppliers()

// Just before each hold of the grand, its price changes to the next of these.
fn set_grand_prices(prices: [Money]) {
  grand = Peers.market.items["grand"]
  Peers.at_holds["grand"] = prices.map(price => Item { ..grand, price })
}

test "a price that rises by more than 10%, in one step or two, makes way for the alternative" {
  with_trip(() => {
    prices: List<Money> = match each(0..3) {
      0 => [114_000]
      1 => [1254.01]
      else => [1200, 1300]
    }

    set_grand_prices(prices)
    changes = prices.map(price => {
      "  hotel: grand from supplier a: changed to {price.text().with_commas()} USD, "
        + "380.00 USD to cancel\n"
    })

    run = run_command("book denver")
    expect run.exit_code == 0 and confirmed_items() == ["inn", "loft", "wagon"]
    expect not Peers.market.history.has("held grand")
    expect run.stdout.ends_with("Total price: 1,420.00 USD\nAlong the way:\n" + changes.join(""))
  })
}

test "a rise of exactly 10% is accepted, and so is any fall" {
  with_trip(() => {
    has_risen = each(true, false)
    set_grand_prices([if has_risen { 1254 } else { 0 }])
    run = run_command("book denver")
    expect run.exit_code == 0 and confirmed_items() == ["grand", "loft", "wagon"]
    expect run.stdout.contains("Total price: {if has_risen { "1,864.00" } else { "610.00" }} USD")
  })
}

test "a first choice stays on new terms, though the hotel then can't have its first alternative" {
  with_trip(() => {
    is_change = each(false, true)
    if is_change { book_denver() }
    write_trip((edit draft) => {
      if is_change { draft = a_week_later() }
      [grand, inn] = copy draft.pieces[0].choices else panic("it has two")
      draft.pieces[0].choices = [grand, Choice { supplier: :a, item: "plaza" }, inn]
    })

    loft = Item { supplier: "b", price: 400, cancel_fee: 250, free_hold_seconds: 60 }
    Peers.market.items["grand"].is_sold_out = true
    Peers.market.items["loft"] = loft
    Peers.market.items["plaza"] = Item {
      supplier: "a",
      price: 1000,
      cancel_fee: 300,
      free_hold_seconds: 900,
    }

    (changed, items, total) = match each(0..3) {
      0 => (Item { ..loft, price: 399 }, "inn loft wagon", "1,419.00")
      1 => (Item { ..loft, free_hold_seconds: 90 }, "inn loft wagon", "1,420.00")
      else => (Item { ..loft, price: 440.01 }, "boardroom plaza wagon", "1,730.00")
    }

    Peers.at_holds["loft"] = [changed]
    run = if is_change {
      run_accepting("change", 505, new_count: 3)
    } else {
      run_command("book denver")
    }

    expect run.exit_code == 0 and confirmed_items().join(" ") == items
    expect run.stdout.contains("Total price: {total} USD\n")
  })
}

test "a fee that rises over the limit after the quote is never agreed to" {
  with_trip(() => {
    book_until("held wagon")
    Peers.market.items["loft"].cancel_fee = 175.01
    run = run_command("book denver")
    expect run.exit_code == 0 and confirmed_items() == ["boardroom", "grand", "wagon"]
    expect run.stdout.contains("loft from supplier b: changed to 400.00 USD, 175.01 USD to cancel")
  })
}
