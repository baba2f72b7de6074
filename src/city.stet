// Places in the city, which is a flat grid of streets.
import json { Json }

// Meters east or north of a spot that the company chooses.
pub type Coordinate = Int where -1_000_000 <= it <= 1_000_000

pub data Point { x: Coordinate, y: Coordinate }
pub Point is Json

pub data Route { kitchen: Point, customer: Point }

const meters_per_second = 5

// The seconds that a ride takes. The longest is from one corner of the map to the other.
pub type Ride = Int where 0 <= it <= 800_000

pub fn ride(from: Point, to: Point) -> Ride {
  ((from.x - to.x).abs() + (from.y - to.y).abs()).ceil_div(meters_per_second)
}

expect ride(Point { x: 0, y: 100 }, Point { x: 400, y: 0 }) == 100
expect ride(Point { x: 0, y: 0 }, Point { x: 0, y: -1 }) == 1
expect ride(Point { x: -1_000_000, y: 1_000_000 }, Point { x: 1_000_000, y: -1_000_000 }) == 800_000
