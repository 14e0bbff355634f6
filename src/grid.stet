// The stitched network, with every reference resolved. A point is named by its index in `points`.

pub type Kilovolts = Decimal(3)

// A place where terminals meet. CIM calls it a ConnectivityNode.
pub data Point { id: Text, name: Text = "", voltage: Kilovolts? }

pub type Position = open | closed | unknown

pub type Role =
  | switch(Position)
  | line
  | transformer
  | source
  | load
  | passive  // It neither supplies power nor carries it to another point.

// What an end is attached to.
pub type Link =
  | at(Size)
  // The model says so, or says that the equipment is out of service. It may still name a point.
  | disconnected(Size?)
  | loose  // The model doesn't give its point.

// The point that its terminal names, whether or not it's attached there.
pub fn Link.named_point(self) -> Size? {
  match self {
    :at(point) => point
    :disconnected(point) => point
    :loose => none
  }
}

pub data End {
  link: Link,
  terminal: Text? = none,  // its id, unless the files give too few terminals
  sequence_number: Int? = none,
}

pub data Equipment {
  id: Text,
  name: Text = "",
  class: Text,
  role: Role,
  ends: List<End>,
  voltage: Kilovolts? = none,  // its own, which a transformer never has
}

// A declaration that some boundary points are the same place.
pub data Join { points: List<Size> }

pub data Grid { points: List<Point>, equipment: List<Equipment>, joins: List<Join> }
  where every join in joins {
    every point in join.points { point < points.size }
  },
    every item in equipment {
      every end in item.ends {
        if end.link.named_point() is some(point) { point < points.size }
      }
    }

pub spec fn Equipment.is_at(self, point: Size) -> Bool {
  any end in @ends { end.link == :at(point) }
}

// The point of each end that's attached, in order.
pub spec fn Equipment.attached_points(self) -> [Size] {
  @ends.filter_map(end => match end.link {
    :at(point) => point
    :disconnected(_) | :loose => none
  })
}

pub fn Equipment.points(self) -> List<Size> {
  claim result == @attached_points()
  claim every point: Size { result.has(point) == @is_at(point) }

  @ends.filter_map(end => if end.link is :at(point) { point } else { none })
}

// Whether one of its terminals names the point, even if it isn't attached there.
pub spec fn Equipment.names(self, point: Size) -> Bool {
  any end in @ends { end.link == :at(point) or end.link == :disconnected(point) }
}
