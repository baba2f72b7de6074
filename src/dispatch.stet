// The couriers who are free, and the rules for changing them. Nothing here waits or uses a port.
import ./city { Point }
import ./protocol { CourierId, Sighting, Status }

data Courier { at: Point }

pub type Dispatch { couriers: Map<CourierId, Courier> = Map() }

pub fn Dispatch.new() -> Dispatch { Dispatch {} }

pub fn Dispatch.status(self) -> Status { Status { couriers: @couriers.size } }

pub fn Dispatch.add_courier(edit self, sighting: Sighting) {
  @couriers[sighting.courier] = Courier { at: sighting.at }
}
