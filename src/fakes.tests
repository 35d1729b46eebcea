// The two suppliers' HTTP API, in front of a market for the sample trip. The peers "a2" and "b2"
// are other servers with the same items.
import json
import server/scenarios { FakeResponse, PeerRequest, Peers }
import ./market { Item, Market }
import ./protocol { Action, Deal, Order }
import ./trip { Money }

fn denver_items() -> Map<Text, Item> {
  Map.of_pairs([
    ("grand", Item { supplier: "a", price: 1140, cancel_fee: 380, free_hold_seconds: 900 }),
    ("inn", Item { supplier: "b", price: 810, cancel_fee: 135, free_hold_seconds: 120 }),
    ("wagon", Item { supplier: "b", price: 210, cancel_fee: 25, free_hold_seconds: 120 }),
    ("van", Item { supplier: "a", price: 285, cancel_fee: 40, free_hold_seconds: 900 }),
    ("loft", Item { supplier: "b", price: 400, cancel_fee: 100 }),
    ("boardroom", Item { supplier: "a", price: 520, cancel_fee: 150, free_hold_seconds: 900 }),
  ])
}

pub shared type FakeSuppliers {
  pub market: Market = Market(denver_items(), 200, 3),
  pub token_a: Text = "token-a",
  pub token_b: Text = "token-b",
  pub peer_of: Map<Text, Text> = Map(),  // where the first call with each reference went

  // While this is the latest line of the market's history, calls are carried out but get no reply.
  pub mute: Text? = none,

  // This takes the place of `mute` once it's added to the history, which may already end with it.
  pub mute_next: Text? = none,

  // A confirm for this item is lost on its way.
  pub unreachable: Text? = none,

  // So is a cancel.
  pub uncancelable: Text? = none,

  // A request for a quote for one of these items gets no reply.
  pub unquoted: List<Text> = [],

  // A hold or a confirm for this item is carried out, but gets no reply.
  pub unanswered: Text? = none,

  // Just before each hold of the grand, its price changes to the next of these.
  pub grand_prices: List<Money> = [],

  // Just before the next hold of one of these items, it changes to this.
  pub at_hold: Map<Text, Item> = Map(),

  // The next calls of each kind, such as "quote wagon" or "confirm grand", get these replies, and
  // aren't carried out.
  pub glitches: Map<Text, List<FakeResponse>> = Map(),

  // Every call that has arrived, in the same words.
  pub calls: List<Text> = [],
}

pub FakeSuppliers is Peers {
  fn respond(edit self, request: PeerRequest) -> FakeResponse {
    token = if supplier_of(request) == "b" { @token_b[..] } else { @token_a[..] }
    expect request.header("authorization") == "Bearer {token}"
    match request.route {
      ["POST", "quotes"] => @quote(request)
      ["PUT", "reservations", reference, action] => {
        @act(request, reference, Action.from_name(action) else panic("there's no such action"))
      }
      else => panic("there's no such route")
    }
  }
}

fn supplier_of(request: PeerRequest) -> Str { request.peer[..1] }

// From now on, every call arrives and gets its reply.
pub fn FakeSuppliers.mend(edit self) {
  @mute = none
  @mute_next = none
  @unreachable = none
  @uncancelable = none
  @unquoted = []
  @unanswered = none
}

// Notes the call, and returns the reply that it gets in place of an answer, if there is one.
fn FakeSuppliers.glitch(edit self, call: Text) -> FakeResponse? {
  @calls.push(call)
  edit replies = @glitches.get(call) else return none
  if replies.is_empty() { none } else { replies.remove(0) }
}

fn FakeSuppliers.quote(edit self, request: PeerRequest) -> FakeResponse {
  order = json.decode_strict<Order>(request.body) catch e { panic("that's no order: {e}") }
  if @glitch("quote {order.item}") is some(reply) { return reply }
  item = @market.items.get(order.item) else return FakeResponse { status: 404 }
  expect item.supplier == supplier_of(request)
  if @unquoted.has(order.item) { return FakeResponse { status: 0 } }
  FakeResponse { body: json.encode(item.quote()) }
}

fn FakeSuppliers.act(
  edit self,
  request: PeerRequest,
  reference: Str,
  action: Action,
) -> FakeResponse {
  expect @peer_of.get_or_insert(reference, request.peer) == request.peer

  deal = json.try_decode<Deal>(request.body)
  key = "{request.peer}/{reference}"
  call = "{action} {deal?.order.item else @market.item_of(key) else "nothing"}"
  if @glitch(call) is some(reply) { return reply }
  if deal is some(asked) {
    expect @market.items[asked.order.item].supplier == supplier_of(request)
    if action is :hold and asked.order.item == "grand" and not @grand_prices.is_empty() {
      @market.items["grand"].price = @grand_prices.remove(0)
    }

    if action is :hold and @at_hold.swap_remove(asked.order.item) is some(changed) {
      @market.items[asked.order.item] = changed
    }

    if action is :confirm and @unreachable == asked.order.item { return FakeResponse { status: 0 } }
  }

  if action is :cancel and @uncancelable is some(item) and @market.item_of(key) == item {
    return FakeResponse { status: 0 }
  }

  seen = @market.history.size
  answer = @market.act(key, action, deal, request.at)
  if @mute_next is some(line) and @market.history[seen..].has(line) { @mute = @mute_next.take() }
  if @mute is some(line) and @market.history.last() == line { return FakeResponse { status: 0 } }
  if deal is some(asked) and @unanswered == asked.order.item { return FakeResponse { status: 0 } }
  FakeResponse { body: json.encode(answer) }
}
