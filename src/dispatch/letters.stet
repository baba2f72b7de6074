// The messages that the rules return, and who they go to.
part of dispatch

pub data Letter { to: GatewayId, message: Message }

fn tell(to: GatewayId, message: Message) -> List<Letter> { [Letter { to, message }] }

// Any gateway may act on an order or an offer. If it isn't the one that holds it, both are told.
fn tell_both(holder: GatewayId, asker: GatewayId, message: Message) -> List<Letter> {
  if holder == asker { tell(holder, message) } else { tell(holder, message) + tell(asker, message) }
}

fn unassigned(order: OrderId, reason: UnassignedReason) -> Message {
  :unassigned(Unassigned { order, reason })
}

fn withdrawn(order: OrderId, courier: CourierId, reason: WithdrawnReason) -> Message {
  :withdrawn(Withdrawn { order, courier, reason })
}

fn not_picked(choice: Match, detail: Str) -> Message {
  :not_picked(NotPicked { order: choice.order, courier: choice.courier, detail })
}

// The message that finishes an order's call.
fn announcement(order: OrderId, outcome: Outcome) -> Message {
  match outcome {
    :assigned(courier) => :assigned(Match { order, courier })
    :canceled => unassigned(order, :canceled)
    :timed_out => unassigned(order, :timed_out)
  }
}
