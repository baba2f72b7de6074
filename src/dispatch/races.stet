// An acceptance races each of the requests that could take its offer away. Nothing calls these
// functions: they're here to be proved.
part of dispatch

// **A cancellation's race.** A courier accepts in time, and the customer cancels, through any
// gateways. Whichever is handled first wins, and both senders are told so.
pub fn cancellation_has_one_outcome(
  edit state: Dispatch,
  answer: Match,
  courier_side: GatewayId,
  customer_side: GatewayId,
  accepts_first: Bool,
  earlier: MonotonicTime,
  later: MonotonicTime,
  offer_timeout: Duration,
) -> ProofOnly<Bool> {
  proved require is_in_time(state, answer, earlier)
  claim result

  acceptance: Request = :accept(answer)
  cancellation: Request = :cancel(OrderRef { order: answer.order })
  if accepts_first {
    first = state.handle(courier_side, acceptance, earlier, offer_timeout)
    second = state.handle(customer_side, cancellation, later, offer_timeout)
    return proof_only(
      is_told(first, courier_side, :confirmed(answer))
        and is_told(second, customer_side, :assigned(answer))
    )
  }

  first = state.handle(customer_side, cancellation, earlier, offer_timeout)
  second = state.handle(courier_side, acceptance, later, offer_timeout)
  proof_only(
    is_told(first, customer_side, :unassigned(Unassigned {
      order: answer.order,
      reason: :canceled,
    })) and is_told(second, courier_side, :no_such_offer(answer))
  )
}

// **A delay's race.** A courier accepts in time, and the kitchen gives a new time, through any
// gateways. The courier has the job or has the offer withdrawn, and never both.
pub fn delay_has_one_outcome(
  edit state: Dispatch,
  answer: Match,
  ready_in: Seconds,
  courier_side: GatewayId,
  kitchen_side: GatewayId,
  accepts_first: Bool,
  ready_time: MonotonicTime,
  accept_time: MonotonicTime,
  offer_timeout: Duration,
) -> ProofOnly<Bool> {
  proved require is_in_time(state, answer, accept_time)
  claim result

  holder = state.offers.by_order[answer.order].gateway
  delay: Request = :ready(Readiness { order: answer.order, ready_in })
  delayed = Withdrawn { order: answer.order, courier: answer.courier, reason: :delayed }
  var letters = List<Letter>()
  if not accepts_first {
    letters += state.handle(kitchen_side, delay, ready_time, offer_timeout)
  }

  // The offer is still live, or else the delay has ended it, once.
  spec is_live = is_in_time(state, answer, accept_time)
  prove is_live or is_told(letters, holder, :withdrawn(delayed))
  prove live_offers(state, holder, answer) == if is_live { 1 } else { 0 }
  prove offer_endings_sent(letters, holder, answer) + live_offers(state, holder, answer) == 1

  // The acceptance wins the job and ends the offer just if it's still live.
  letters += state.handle(courier_side, :accept(answer), accept_time, offer_timeout)
  prove (state.jobs.get(answer.courier) == answer.order) == is_live
  prove offer_endings_sent(letters, holder, answer) == 1
  if accepts_first {
    letters += state.handle(kitchen_side, delay, ready_time, offer_timeout)
  }

  has_job = state.jobs.get(answer.courier) == answer.order
  proof_only(
    offer_endings_sent(letters, holder, answer) == 1
      and is_told(letters, holder, if has_job { :confirmed(answer) } else { :withdrawn(delayed) })
      and is_told(
        letters,
        courier_side,
        if has_job { :confirmed(answer) } else { :no_such_offer(answer) },
      )
  )
}

// **A pick's race.** A courier accepts in time, and a dispatcher picks somebody else for the order,
// or anybody for another, through any gateways. The courier has the job or has the offer withdrawn,
// and never both.
pub fn pick_has_one_outcome(
  edit state: Dispatch,
  answer: Match,
  choice: Match,
  courier_side: GatewayId,
  dispatcher_side: GatewayId,
  accepts_first: Bool,
  earlier: MonotonicTime,
  later: MonotonicTime,
  offer_timeout: Duration,
) -> ProofOnly<Bool> {
  proved require choice != answer and earlier <= later
  proved require is_in_time(state, answer, if accepts_first { earlier } else { later })
  claim result

  holder = state.offers.by_order[answer.order].gateway
  acceptance: Request = :accept(answer)
  pick: Request = :pick(choice)
  overruled = Withdrawn { order: answer.order, courier: answer.courier, reason: :overruled }
  var letters = List<Letter>()
  if accepts_first {
    // The acceptance ends the offer.
    letters += state.handle(courier_side, acceptance, earlier, offer_timeout)
    prove offer_endings_sent(letters, holder, answer) == 1

    // The pick can neither take the job away nor end that offer again.
    letters += state.handle(dispatcher_side, pick, later, offer_timeout)
    prove state.jobs.get(answer.courier) == answer.order
    prove offer_endings_sent(letters, holder, answer) == 1
  } else {
    // The pick removes nobody, and leaves the offer live unless it overrules it.
    letters += state.handle(dispatcher_side, pick, earlier, offer_timeout)
    prove state.orders.has(answer.order) and state.couriers.has(answer.courier)
    prove is_in_time(state, answer, later) or is_told(letters, holder, :withdrawn(overruled))

    // So it has been ended once, or else it's still to be.
    prove is_in_time(state, answer, later) == (live_offers(state, holder, answer) == 1)
    prove offer_endings_sent(letters, holder, answer) + live_offers(state, holder, answer) == 1

    // The acceptance wins the job and ends the offer just if it's still live.
    spec is_live = is_in_time(state, answer, later)
    letters += state.handle(courier_side, acceptance, later, offer_timeout)
    prove (state.jobs.get(answer.courier) == answer.order) == is_live
    prove offer_endings_sent(letters, holder, answer) == 1
  }

  has_job = state.jobs.get(answer.courier) == answer.order
  proof_only(
    offer_endings_sent(letters, holder, answer) == 1
      and is_told(letters, holder, if has_job { :confirmed(answer) } else { :withdrawn(overruled) })
      and is_told(
        letters,
        courier_side,
        if has_job { :confirmed(answer) } else { :no_such_offer(answer) },
      )
  )
}
