// The state that all connections share: the Dispatch, and an outbox for each gateway. Each call
// runs without interruption, so of two requests that race, one simply comes first, and every
// message about it is queued before the other begins.
//
// The state is edited in place, and not on a draft as in shared_state, since the rules can be
// proved of plain Maps. A panic in an edit would end the process, so each one claims to have none.
import tasks
import ./dispatch { Dispatch, Letter }
import ./protocol { GatewayId, Message, Request }
import ./round { Decision, Snapshot }

// A round sends a gateway two messages for each order at most, so this is many rounds' worth.
const max_outbox_size = 50_000

const message_added = tasks.Notify.new()

pub shared port Hub = State {
  join,
  leave,
  handle,
  begin_round,
  end_round,
  expire,
  forget_old_orders,
  has_messages,
  take_outbox,
}

// What a gateway has yet to be sent. Once it has overflowed, nothing more is added, so what the
// gateway does get has no gaps.
pub data Outbox { messages: List<Message> = [], has_overflowed: Bool = false }

pub type State {
  dispatch: Dispatch = Dispatch(),
  outboxes: Map<GatewayId, Outbox> = Map(),
  outbox_room: Size,
}

pub fn new(outbox_room: Size = max_outbox_size) -> State { State { outbox_room } }

// What a gateway's task waits on for its next message.
pub fn doorbell(gateway: GatewayId) -> tasks.Notify { message_added.derive(gateway) }

fn State.join(edit self) -> GatewayId {
  claim never panics

  gateway = tasks.Notify.new().to_int()  // These never repeat.
  @outboxes[gateway] = Outbox {}
  gateway
}

// Returns the gateway's last messages, which finish all of its calls and offers. It's safe to
// repeat.
fn State.leave(edit self, gateway: GatewayId) -> List<Message> {
  claim never panics
  claim after Dispatch.disconnect returned due { State.post(letters: due) called }

  letters = @dispatch.disconnect(gateway, Clock.monotonic())
  @post(letters)
  outbox = @outboxes.swap_remove(gateway) else return []
  outbox.messages
}

fn State.handle(edit self, from: GatewayId, request: Request, offer_timeout: Duration) {
  claim never panics
  claim after Dispatch.handle returned due { State.post(letters: due) called }

  letters = @dispatch.handle(from, request, Clock.monotonic(), offer_timeout)
  @post(letters)
}

fn State.begin_round(self) -> Snapshot { @dispatch.snapshot(Clock.monotonic()) }

fn State.end_round(edit self, decision: Decision, began: MonotonicTime, offer_timeout: Duration) {
  claim never panics
  claim Dispatch.make_offers(decision: decision) called
  claim after Dispatch.make_offers returned due { State.post(letters: due) called }
  claim after Dispatch.revise_estimates returned due { State.post(letters: due) called }

  now = Clock.monotonic()
  offers = @dispatch.make_offers(decision, now, offer_timeout)
  @post(offers)
  estimates = @dispatch.revise_estimates(decision.plan, began, now)
  @post(estimates)
}

fn State.expire(edit self) {
  claim never panics
  claim after Dispatch.expire returned due { State.post(letters: due) called }

  letters = @dispatch.expire(Clock.monotonic())
  @post(letters)
}

fn State.forget_old_orders(edit self) {
  claim never panics

  @dispatch.forget_old_orders(Clock.monotonic())
}

spec fn addressed_to(gateway: GatewayId, letters: [Letter]) -> [Message] {
  letters.filter(letter => letter.to == gateway).map(letter => letter.message)
}

// The outbox gets all that's due, in order. Or else it's filled with the first of that, and marked.
spec fn receives(was: Outbox, after: Outbox, due: [Message], room: Int) -> Bool {
  if due.is_empty() or was.messages.size + due.size <= room {
    after.messages == was.messages + due and after.has_overflowed == was.has_overflowed
  } else {
    after.messages == was.messages + due[..max(room - was.messages.size, 0)]
      and after.has_overflowed
  }
}

fn State.post(edit self, take letters: List<Letter>) {
  claim every gateway, was in old @outboxes {
    @outboxes.get(gateway) is some(after)
      and receives(was, after, addressed_to(gateway, old letters), @outbox_room)
  }

  for at, letter in take letters {
    invariant every gateway, was in old @outboxes {
      @outboxes.get(gateway) is some(after)
        and receives(was, after, addressed_to(gateway, (old letters)[..at]), @outbox_room)
    }

    edit outbox = @outboxes.get(letter.to) else continue
    if outbox.messages.size < @outbox_room {
      outbox.messages.push(letter.message)
    } else {
      outbox.has_overflowed = true
    }

    doorbell(letter.to).wake_all()
  }
}

fn State.has_messages(self, gateway: GatewayId) -> Bool {
  @outboxes.get(gateway) is some(outbox) and not outbox.messages.is_empty()
}

// Returns none if the gateway has left.
fn State.take_outbox(edit self, gateway: GatewayId) -> Outbox? {
  claim never panics

  edit outbox = try @outboxes.get(gateway)
  replace(edit outbox, Outbox {})
}
