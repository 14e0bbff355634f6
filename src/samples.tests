// Builds small grids for the tests.
import ./grid { End, Equipment, Grid, Join, Kilovolts, Point, Role }

// Points are named p0, p1 and so on, and equipment e0, e1 and so on.
pub fn grid_of(
  voltages: [Kilovolts?],
  equipment: [(Role, List<Size>)] = [],
  joins: [List<Size>] = [],
) -> Grid {
  Grid {
    points: List.filled_by(voltages.size, at => Point { id: "p{at}", voltage: voltages[at] }),
    equipment: List.filled_by(equipment.size, at => {
      (role, points) = equipment[at]
      Equipment { id: "e{at}", class: "Thing", role, ends: points.map(point => End.at(point)) }
    }),
    joins: joins.map(points => Join { points }),
  }
}
