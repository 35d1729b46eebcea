// Which replies deserve another try, and how many.
import server/scenarios { FakeResponse, Peers, checkpoint, run_command, set_peer }
import ../fakes { FakeSuppliers }
import ../main { book_denver, confirmed_items, with_trip, write_trip }
import ../trip { Choice, DraftPiece }

with scenarios
with Peers = FakeSuppliers()

const html_page = "<html><body>Please wait</body></html>"

test "one glitch doesn't lose the grand" {
  with_trip(() => {
    Peers.market.items["inn"].refuses_confirm_with = :sold_out
    Peers.reply_to_next("confirm grand", [
      each(
        FakeResponse { status: 408 },
        FakeResponse { status: 520 },
        FakeResponse { body: html_page },
        FakeResponse { body: `{"status":"confirmed","de` },
      ),
    ])

    run = run_command("book denver {each("--skip-silent", "")}")
    expect run.exit_code == 0 and run.stdout.ends_with("Total price: 1,750.00 USD\n")
    expect confirmed_items() == ["grand", "loft", "wagon"] and Peers.market.charged == 0
  })
}

fn count_calls(call: Str) -> Int { Peers.calls.count(made => made == call) }

test "a choice whose quotes are all garbled is asked for five times, and then passed over" {
  with_trip(() => {
    Peers.reply_to_next("quote wagon", List.filled(9, FakeResponse { body: html_page }))
    run = run_command("book denver --skip-silent")
    expect run.exit_code == 0 and run.stdout.contains("Total price: 1,825.00 USD\n")
    expect run.stdout.contains("car: wagon from supplier b: passed over, no answer")
    expect confirmed_items() == ["grand", "loft", "van"] and count_calls("quote wagon") == 5
  })
}

type ServerError = Int where 500 <= it <= 599

table Wait | seconds: Int {
  short    | 1
  half     | 30
  longest  | 60
  too_long | 61
}

table Busy    | code: Int {
  timeout     | 408
  too_many    | 429
  unavailable | 503
  unknown     | 520
}

table OtherStatus | code: Int {
  accepted        | 202
  moved           | 307
  bad             | 400
  refused         | 401
  clash           | 409
}

// Every kind of reply that isn't an answer.
type Glitch =
  | timeout
  | server_error(ServerError)
  | busy
  | no_reply
  | page
  | empty
  | cut_short
  | unknown_status
  | wrong_answer
  | asks_to_wait(Wait, Busy)
  | other(OtherStatus)

type Glitches = List<Glitch> where it.size <= 6
type Call = quote | hold | confirm | check | cancel

fn Glitch.reply(self, call: Call) -> FakeResponse {
  match self {
    :timeout => FakeResponse { status: 408 }
    :server_error(status) => FakeResponse { status }
    :busy => FakeResponse { status: 429 }
    :no_reply => FakeResponse { status: 0 }
    :page => FakeResponse { body: html_page }
    :empty => FakeResponse { body: "" }
    :cut_short => FakeResponse { body: `{"status":"sold_o` }
    :unknown_status => FakeResponse { body: `{"status":"pending"}` }
    :wrong_answer => FakeResponse { body: answer_to_another(call) }
    :asks_to_wait(wait, status) => FakeResponse {
      status: status.code,
      headers: [("retry-after", "{wait.seconds}")],
    }
    :other(status) => FakeResponse { status: status.code }
  }
}

// The API has this answer, but never gives it to that call.
fn answer_to_another(call: Call) -> Text {
  match call {
    :quote | :check | :cancel => `{"status":"released"}`
    :hold => `{"status":"canceled","fee":0}`
    :confirm => `{"status":"available","price":1,"cancel_fee":1,"free_hold_seconds":0}`
  }
}

// How many tries a call should get, by the limits in README.md.
fn tries_for(glitches: [Glitch], skips_silent: Bool) -> Int {
  var waits = 0
  for at, glitch in glitches {
    if glitch is :other(_) or at == 4 { return at + 1 }
    :asks_to_wait(wait, _) = glitch else continue
    waits += wait.seconds
    if wait.seconds > 60 or (waits > 60 and not skips_silent) { return at + 1 }
  }

  glitches.size + 1
}

test "whatever the bad replies to a call, it's given up only after the tries that they deserve" (
  call: Call,
  glitches: Glitches,
  skips_silent: Bool,
) {
  set_time_limit(120s)
  with_trip(() => {
    var command: Text = "book denver"
    if call is :check | :cancel {
      book_denver()
      write_trip((edit draft) => draft.pieces.truncate(2))
      Peers.market.accept(100, new_count: 0)
      command = "change denver --accept-fees 100"
    }

    name: Text = match call {
      :hold => "hold wagon"
      :check => "release loft"
      :quote | :confirm | :cancel => "{call} loft"
    }

    // No hold lapses during the waits.
    Peers.market.items["wagon"].free_hold_seconds = 900
    Peers.reply_to_next(name, glitches.map(glitch => glitch.reply(call)))
    run = run_command(if skips_silent { "{command} --skip-silent" } else { command })

    tries = tries_for(glitches, skips_silent)
    is_given_up = tries <= glitches.size
    is_passed_over = is_given_up and skips_silent and call is :quote | :hold | :confirm
    expect count_calls(name) == tries and run.stdout.contains("passed over") == is_passed_over
    expect run.exit_code == if is_given_up and not is_passed_over { 3 } else { 0 }
  })
}

test "a supplier that keeps failing gets all its tries only with --skip-silent" {
  with_trip(() => {
    glitch = each(FakeResponse { status: 503 }, FakeResponse { body: html_page })
    write_trip((edit draft) => {
      draft.max_cancellation_fees = 2000
      car = copy draft.pieces[1]
      for number in 0..60 {
        item = "car{number}"
        Peers.market.items[item] = copy Peers.market.items["wagon"]
        Peers.reply_to_next("quote {item}", List.filled(3, glitch))
        draft.pieces.push(DraftPiece {
          ..car,
          name: item,
          choices: [Choice { supplier: :b, item }],
        })
      }
    })

    skips_silent = each(false, true)
    run = run_command("plan denver {if skips_silent { "--skip-silent" } else { "" }}")
    expect run.exit_code == (if skips_silent { 0 } else { 3 }) and not run.stdout.contains("passed")
  })
}

test "each choice gets its five tries, however long its supplier has been failing" {
  with_trip(() => {
    write_trip((edit draft) => {
      draft.max_cancellation_fees = 2000
      car = copy draft.pieces[1]
      for number in 0..40 {
        draft.pieces.push(DraftPiece { ..car, name: "car {number}" })
      }
    })

    set_peer("b", :status(503))
    since = checkpoint()
    run = run_command("plan denver --skip-silent")
    expect run.exit_code == 0 and run.stdout.count("wagon from supplier b: passed over") == 41
    expect since.outgoing_calls("POST").count(call => call.contains(`"wagon"`)) == 41 * 5
  })
}
