// The calls to the two suppliers.
import backoff { Backoff }
import codec
import error
import json { Json }
import settings
import sha256
import tasks
import web
import ./contacts { Contact, Contacts }
import ./protocol { Answer, Order, Quote, Request, Terms, has_passed_over, order_for }
import ./trip { Bundle, SupplierId }

const max_tries_per_call = 5
const max_wait = 60s  // that a supplier may ask for

// `skips_silent` is the option --skip-silent. With it, a choice that gets no answer may be passed
// over, and so a call's tries are never cut short.
pub type Suppliers { a: Account, b: Account, pub readonly skips_silent: Bool }

// `digest` is a hash of the token and the address's query, which say whose account it is.
type Account { api: web.Client, digest: [u8; 32] }

// A call got no answer that can be used. The supplier may have acted on it all the same.
pub data NoAnswer { message: Text }

// A supplier has never heard of one of the choices, so asking again won't help.
pub data UnknownItem { supplier: SupplierId, item: Text }

// The quotes that a supplier can give. It can't say that a choice is passed over.
type Quoted = available(Terms) | sold_out

Quoted is Json { tag = :member("status") }

pub fn Suppliers.from_env(skips_silent: Bool) -> Suppliers {
  claim if succeeds { result.skips_silent == skips_silent }

  // Each supplier's account is read from its own address and its own token.
  claim if succeeds {
    (any read_account(url, token) returned account {
      url == "SUPPLIER_A_URL" and token == "SUPPLIER_A_TOKEN" and identical(account, result.a)
    })
      and any read_account(url, token) returned account {
        url == "SUPPLIER_B_URL" and token == "SUPPLIER_B_TOKEN" and identical(account, result.b)
      }
  }

  Suppliers {
    a: read_account("SUPPLIER_A_URL", "SUPPLIER_A_TOKEN"),
    b: read_account("SUPPLIER_B_URL", "SUPPLIER_B_TOKEN"),
    skips_silent,
  }
}

fn read_account(url_name: Literal, token_name: Literal) -> Account {
  // The token's header is bound to the address that's read beside it, and goes to no other origin.
  claim before web.header_from_secret(_, _, base) {
    last settings.url(name) returned some(address) and name == url_name and address == base
  }

  url = settings.url(url_name) else fail settings.invalid(url_name, "it isn't set")
  hidden = settings.secret(token_name) else fail settings.invalid(token_name, "it isn't set")
  token = hidden.expose()
  if token.starts_with(" ") or token.lower_ascii().starts_with("bearer ") {
    fail settings.invalid(token_name, "set it to just the token, with no scheme or space before it")
  }

  auth = web.header_from_secret("authorization", "Bearer {token}", url) catch e {
    fail settings.invalid(token_name, e.reason)
  }

  query = url.cut('?').1 else ""
  Account {
    api: web.Client { site: web.site(url), auth, timeout: 10s },
    digest: sha256.sha256("{token}\n{query}"),
  }
}

fn Suppliers.api(self, supplier: SupplierId) -> read web.Client {
  match supplier {
    :a => @a.api
    :b => @b.api
  }
}

// Returns a quote for each choice of each piece. The alternatives are quoted too, so that a
// misspelled one is found before any money is at risk. With `skips_silent`, a choice that gets no
// answer is passed over, and `tell` is given the reason.
pub fn Suppliers.quote_all(self, bundle: Bundle, tell: concurrent fn(Str)) -> List<List<Quote>> {
  // Asking for quotes reserves nothing.
  claim never uses network except [web.Client.send, web.Http.count_try]
  claim before web.Client.send(_, path, call) {
    call.method == "POST" and path.as_str() == "/quotes"
  }

  claim if succeeds and not @skips_silent { not has_passed_over(result) }

  tasks.map_index(bundle.pieces.size, max_tasks: 4, piece => {
    var quotes = List<Quote>()
    for at, choice in bundle.pieces[piece].choices {
      quotes.push(@quote_or_pass_over(choice.supplier, order_for(bundle, piece, at), tell))
    }

    quotes
  })
}

fn Suppliers.quote_or_pass_over(
  self,
  supplier: SupplierId,
  order: Order,
  tell: concurrent fn(Str),
) -> Quote {
  // It's passed over only if the user would skip it, and its own call got no answer. Anything else,
  // such as `sold_out`, is what its supplier said.
  claim if succeeds {
    if result is :passed_over {
      @skips_silent
        and any Suppliers.quote(_, asked, wanted) failed NoAnswer(_) {
          asked == supplier and wanted == order
        }
    } else {
      Suppliers.quote(_, supplier, order) returned result
    }
  }

  @quote(supplier, order) catch NoAnswer(problem) {
    // A call that was cut short by another's failure says nothing about its supplier.
    if not @skips_silent or tasks.is_canceled() { fail problem }
    tell(problem.message)
    Quote.passed_over
  }
}

fn Suppliers.quote(self, supplier: SupplierId, order: Order) -> Quote {
  claim if succeeds {
    any web.Client.send(_, _, _) returned :response(response) {
      response.status == 200 and response.parse_json<Quoted>() returns said and match said {
        :available(terms) => result == :available(terms)
        :sold_out => result is :sold_out
      }
    }
  }

  body = json.encode(order)
  call = web.Request { method: "POST", body: :json(body), effect: :reads, truncate_body: true }
  quoted = @ask<Quoted>(supplier, "/quotes", call, _ => true) catch e {
    if e.cause is :missing { fail UnknownItem { supplier, item: order.item } }
    fail NoAnswer {
      message: "supplier {supplier} gave no quote for {order.item}: {e.operator_message()}",
    }
  }

  if quoted is :available(terms) { :available(terms) } else { :sold_out }
}

// `fits` says whether an answer could be to this request. If it couldn't, the call is made again,
// but the last try's answer is returned all the same.
pub fn Suppliers.send(self, request: Request, fits: fn(Answer) -> Bool) -> Answer {
  // Each of its tries goes to the request's own supplier, with its reference, action and deal.
  claim web.Client.send.calls.size <= 5 except [fits]
  claim never uses network except [web.Client.send, web.Http.count_try, fits]
  claim before web.Client.send(api, _, call) {
    identical(api, if request.supplier is :a { @a.api } else { @b.api })
      and call.method == "PUT"
      and if request.action is :hold | :confirm {
        call.body is :json(sent) and json.spells(sent.bytes, request.deal)
      }
  }

  claim before web.Client.send(_, url, _) { url == path_of(request) }

  // An answer is always a 200 that the supplier sent, and never a guess from a status or a silence.
  claim if succeeds {
    any web.Client.send(_, _, _) returned :response(response) {
      response.status == 200 and response.parse_json<Answer>() returns said and said == result
    }
  }

  body = if request.action is :hold | :confirm { json.encode(request.deal) } else { "\{}" }
  call = web.Request { method: "PUT", body: :json(body), truncate_body: true }
  @ask<Answer>(request.supplier, path_of(request), call, fits) catch e {
    fail NoAnswer {
      message: "supplier {request.supplier} didn't answer the request to {request.purpose()}: "
        + e.operator_message(),
    }
  }
}

// Every call of the API is safe to repeat. The client's own retries wouldn't do, since it can't
// tell that a 200 is garbled.
fn Suppliers.ask<T: Json + Owned + Copy>(
  self,
  supplier: SupplierId,
  path: Url,
  call: web.Request,
  fits: fn(T) -> Bool,
) -> T {
  var pauses = Backoff(first_delay: 500ms, max_delay: 2s), waits = 0s

  // Each first try adds to the supplier's budget for retries, which `is_over_budget` draws on. Only
  // a retry can be refused, so there's no result to look at.
  _ = web.Http.count_try(supplier.name, is_retry: false)
  var sent = @api(supplier).send(path, call)
  for _ in 1..max_tries_per_call {
    answer = answer_in<T>(sent, call) catch _ { none }
    if answer is some(usable) and fits(usable) { return usable }

    wait = web.retry_wait(sent)
    waits += wait
    if not deserves_another_try(sent) or wait > max_wait { break }
    if not @skips_silent and (waits > max_wait or is_over_budget(supplier, call, sent)) { break }
    if tasks.sleep(max(pauses.next_delay(), wait)) is not :woke { break }
    sent = @api(supplier).send(path, call)
  }

  answer_in<T>(sent, call)
}

// Of a try that got no answer. If its status is 200, it was garbled or cut short.
fn deserves_another_try(sent: web.SendResult) -> Bool {
  match sent {
    :response(_) | :truncated(_, _) | :too_large(_, _) => {
      sent.status() is some(200 | 408 | 429 | 500..=599)
    }
    :not_sent(why) => not why.is_lasting()
    :lost(_) | :timed_out => true
    :invalid(_) | :canceled(_) => false
  }
}

// The budget stops the retries to a supplier that keeps failing, as `web.Retry` describes. Only a
// call that arrived, left nothing in doubt and wasn't asked to wait counts against it.
fn is_over_budget(supplier: SupplierId, call: web.Request, sent: web.SendResult) -> Bool {
  is_in_doubt = call.is_write() and not sent.shows_not_done()
  if sent is :not_sent(_) or is_in_doubt or web.retry_wait(sent) > 0s { return false }
  not web.Http.count_try(supplier.name, is_retry: true)
}

fn answer_in<T: Json + Owned>(sent: web.SendResult, call: web.Request) -> T {
  if sent is :response(response) and response.status == 200 { return response.parse_json<T>() }

  // The client lets any 2xx through, even without its body, but only a whole 200 is an answer.
  status = (copy sent).require_success(call).status
  if status == 200 { fail error.other("its response was cut short") }
  fail error.other("its status was {status}, and not 200")
}

fn path_of(request: Request) -> Url { "/reservations/{request.reference}/{request.action.name}" }

pub fn Suppliers.contacts(self, booking_id: Str) -> Contacts {
  Contacts { a: @a.contact(booking_id), b: @b.contact(booking_id) }
}

// The address leaves out the query, which might hold a secret. The booking's id is mixed into the
// fingerprint, so that two records can't be compared.
fn Account.contact(self, booking_id: Str) -> Contact {
  address = @api.site.address_of("/.") else panic("that's a valid path")
  fingerprint = codec.hex(sha256.hmac_bytes(@digest, booking_id))
  Contact { address: address.cut('?').0, fingerprint }
}
