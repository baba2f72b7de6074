// Places in the city, which is a flat grid of streets.
import json { Json }

// Meters east or north of a spot that the company chooses.
pub type Coordinate = Int where -1_000_000 <= it <= 1_000_000

pub data Point { x: Coordinate, y: Coordinate }
pub Point is Json
