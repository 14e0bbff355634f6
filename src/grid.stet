// The stitched network, with every reference resolved. A point is named by its index in `points`.

pub type Kilovolts = Decimal(3)

// A place where terminals meet. CIM calls it a ConnectivityNode.
pub data Point { id: Text, name: Text = "", voltage: Kilovolts? }

pub type Position = open | closed | unknown

pub type Role =
  | switch(Position)
  | line
  | transformer
  | source
  | load
  | passive  // It neither supplies power nor carries it to another point.

// What a terminal is attached to.
pub type End =
  | at(Size)
  // The model says so, or says that the equipment is out of service. It may still name a point.
  | disconnected(Size?)
  | loose  // The model doesn't give its point.

// The point that its terminal names, whether or not it's attached there.
pub fn End.named_point(self) -> Size? {
  match self {
    :at(point) => point
    :disconnected(point) => point
    :loose => none
  }
}

// One that's missing has an empty id.
pub data Terminal { id: Text, sequence_number: Int?, end: End }

pub data Equipment {
  id: Text,
  name: Text = "",
  class: Text,
  role: Role,
  ends: List<End>,
  voltage: Kilovolts? = none,      // its own, which a transformer never has
  terminals: List<Terminal> = [],  // just a transformer's, in the order of its ends
}

// A declaration that some boundary points are the same place.
pub data Join { points: List<Size> }

pub data Grid { points: List<Point>, equipment: List<Equipment>, joins: List<Join> }
  where every join in joins {
    every point in join.points { point < points.size }
  },
    every item in equipment {
      every end in item.ends {
        if end.named_point() is some(point) { point < points.size }
      }
    }

// The point of each end that's attached, in order.
pub spec fn Equipment.attached_points(self) -> [Size] {
  @ends.filter_map(end => match end {
    :at(point) => point
    :disconnected(_) | :loose => none
  })
}

pub fn Equipment.points(self) -> List<Size> {
  claim result == @attached_points()
  claim every point: Size { result.has(point) == @ends.has(:at(point)) }

  @ends.filter_map(end => if end is :at(point) { point } else { none })
}

// Whether one of its terminals names the point, even if it isn't attached there.
pub spec fn Equipment.names(self, point: Size) -> Bool {
  @ends.has(:at(point)) or @ends.has(:disconnected(point))
}
