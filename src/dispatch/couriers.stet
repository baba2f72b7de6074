// The couriers who are free, and the requests that name just a courier.
part of dispatch

// A courier who accepts a job is removed, until a gateway says that they've delivered it.
data Courier { gateway: GatewayId, at: Point }

fn Dispatch.add_courier(
  edit self,
  from: GatewayId,
  report: Availability,
  now: MonotonicTime,
) -> List<Letter> {
  claim carries_out_available(old self, self, from, report, result)
  claim keeps_accounts(old self, self, now, result)

  id = report.courier
  if @jobs.get(id) is some(order) and report.delivered != order {
    return tell(from, :on_a_job(Busy { courier: id, order }))
  }

  if @couriers.size >= max_couriers and not @couriers.has(id) {
    return tell(from, :no_room(CourierRef { courier: id }))
  }

  // An offer that went to an old connection may never have arrived, so it's made afresh.
  letters = if @couriers.get(id)?.gateway == from { [] } else { @remove_courier(id, :moved, now) }
  @jobs.swap_remove(id)
  @couriers[id] = Courier { gateway: from, at: report.at }
  letters
}

// This never frees a courier, since a report may have crossed with their acceptance.
fn Dispatch.move_courier(edit self, sighting: Sighting) -> List<Letter> {
  if edit @couriers.get(sighting.courier) is some(courier) { courier.at = sighting.at }
  []
}

fn Dispatch.remove_courier(
  edit self,
  id: CourierId,
  reason: WithdrawnReason,
  now: MonotonicTime,
) -> List<Letter> {
  proved require reason is not :canceled
  claim keeps_accounts(old self, self, now, result)

  letters = @withdraw_from_courier(id, reason, now)
  @couriers.swap_remove(id)
  letters
}
