// The two suppliers' HTTP API, in front of a market for the sample trip. The peers "a2" and "b2"
// are other servers with the same items.
import json
import server/scenarios { FakeResponse, PeerRequest, Peers }
import ./market { Item, Market }
import ./protocol { Action, Deal, Order }

fn denver_items() -> Map<Text, Item> {
  Map.of_pairs([
    ("grand", Item { supplier: "a", price: 1140, cancel_fee: 380, free_hold_seconds: 900 }),
    ("inn", Item { supplier: "b", price: 810, cancel_fee: 135, free_hold_seconds: 120 }),
    ("wagon", Item { supplier: "b", price: 210, cancel_fee: 25, free_hold_seconds: 120 }),
    ("van", Item { supplier: "a", price: 285, cancel_fee: 40, free_hold_seconds: 900 }),
    ("loft", Item { supplier: "b", price: 400, cancel_fee: 100 }),
    ("boardroom", Item { supplier: "a", price: 520, cancel_fee: 150, free_hold_seconds: 900 }),
  ])
}

const no_reply = FakeResponse { status: 0 }

// What goes wrong with the calls of one kind.
type Fault =
  | next_get(List<FakeResponse>)  // The next few get these replies, and aren't carried out.
  | all_get(FakeResponse)         // They all get this reply, and aren't carried out.
  | replies_lost                  // They're all carried out, but get no reply.

// `change` is a line of the market's history, and counts only at position `from` or later.
data Silence { change: Text, from: Int }

// A call is named by its action and its item, as in "quote wagon" or "confirm grand".
pub shared type FakeSuppliers {
  pub market: Market = Market(denver_items(), 200, 3),
  pub token_a: Text = "token-a",
  pub token_b: Text = "token-b",
  pub calls: List<Text> = [],  // every call that has arrived

  // Just before each hold of one of these items, it changes to the next in its list.
  pub at_holds: Map<Text, List<Item>> = Map(),

  peer_of: Map<Text, Text> = Map(),  // where the first call with each reference went
  faults: Map<Text, Fault> = Map(),
  silence: Silence? = none,
}

pub fn FakeSuppliers.new() -> FakeSuppliers { FakeSuppliers {} }

// The next such calls get these replies, and aren't carried out.
pub fn FakeSuppliers.reply_to_next(edit self, call: Text, replies: List<FakeResponse>) {
  @faults[call] = :next_get(replies)
}

// Every such call gets this reply, and isn't carried out.
pub fn FakeSuppliers.reply_to_all(edit self, call: Text, reply: FakeResponse) {
  @faults[call] = :all_get(reply)
}

// Every such call is lost on its way.
pub fn FakeSuppliers.lose_requests(edit self, call: Text) { @reply_to_all(call, no_reply) }

// Every such call is carried out, but its reply is lost.
pub fn FakeSuppliers.lose_replies(edit self, call: Text) { @faults[call] = :replies_lost }

// Once the market next makes this change, such as "confirmed loft", the reply to every call about a
// reservation is lost, for as long as that's its latest change.
pub fn FakeSuppliers.lose_all_replies_after(edit self, change: Text) {
  @silence = Silence { change, from: @market.history.size }
}

// From now on, every call arrives and gets its reply.
pub fn FakeSuppliers.mend(edit self) {
  @faults.clear()
  @silence = none
}

pub FakeSuppliers is Peers {
  fn respond(edit self, request: PeerRequest) -> FakeResponse {
    token = if supplier_of(request) == "b" { @token_b[..] } else { @token_a[..] }
    expect request.header("authorization") == "Bearer {token}"
    match request.route {
      ["POST", "quotes"] => @quote(request)
      ["PUT", "reservations", reference, action] => {
        @act(request, reference, Action.from_name(action) else panic("there's no such action"))
      }
      else => panic("there's no such route")
    }
  }
}

fn supplier_of(request: PeerRequest) -> Str { request.peer[..1] }

fn FakeSuppliers.quote(edit self, request: PeerRequest) -> FakeResponse {
  order = json.decode_strict<Order>(request.body) catch e { panic("that's no order: {e}") }
  item = copy @market.items.get(order.item) else return FakeResponse { status: 404 }
  expect item.supplier == supplier_of(request)

  call = "quote {order.item}"
  if @intercept(call) is some(reply) { return reply }
  @deliver(call, json.encode(item.quote()))
}

fn FakeSuppliers.act(
  edit self,
  request: PeerRequest,
  reference: Str,
  action: Action,
) -> FakeResponse {
  expect @peer_of.get_or_insert(reference, request.peer) == request.peer
  deal = json.try_decode<Deal>(request.body)
  if deal is some(asked) {
    expect @market.items[asked.order.item].supplier == supplier_of(request)
  }

  key = "{request.peer}/{reference}"
  item = copy deal?.order.item else @market.item_of(key) else "nothing"
  call = "{action} {item}"
  if @intercept(call) is some(reply) { return reply }
  if action is :hold and edit @at_holds.get(item) is some(changed) and not changed.is_empty() {
    @market.items[item] = changed.remove(0)
  }

  answer = @market.act(key, action, deal, request.at)
  if @is_silent() { no_reply } else { @deliver(call, json.encode(answer)) }
}

// Notes the call. If it isn't to be carried out, this returns the reply that it gets.
fn FakeSuppliers.intercept(edit self, call: Text) -> FakeResponse? {
  @calls.push(call)
  edit fault = @faults.get(call) else return none
  match edit fault {
    :next_get(replies) => if replies.is_empty() { none } else { replies.remove(0) }
    :all_get(reply) => reply
    :replies_lost => none
  }
}

// The reply to a call that has been carried out.
fn FakeSuppliers.deliver(self, call: Text, body: Text) -> FakeResponse {
  if @faults.get(call) is some(:replies_lost) { no_reply } else { FakeResponse { body } }
}

fn FakeSuppliers.is_silent(self) -> Bool {
  @silence is some(silence) and @market.history[silence.from..].last() == silence.change
}
