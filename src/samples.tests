// Builds small grids for the tests.
import ./grid { End, Equipment, Grid, Join, Kilovolts, Link, Point, Role }

// Points are named p0, p1 and so on, and equipment e0, e1 and so on.
pub fn grid_of(
  voltages: [Kilovolts?],
  equipment: [(Role, List<Size>)] = [],
  joins: [List<Size>] = [],
) -> Grid {
  Grid {
    points: List.filled_by(voltages.size, at => Point { id: "p{at}", voltage: voltages[at] }),
    equipment: List.filled_by(equipment.size, at => {
      (role, points) = equipment[at]
      Equipment {
        id: "e{at}",
        class: "Thing",
        role,
        ends: points.map(point => End { link: :at(point) }),
      }
    }),
    joins: joins.map(points => Join { points }),
  }
}

pub fn line_with(links: [Link]) -> Equipment {
  Equipment { id: "l", class: "Thing", role: :line, ends: links.map(link => End { link }) }
}
