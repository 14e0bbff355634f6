// Finds equipment with an end that leads nowhere.
import ./grid { Grid }
import ./topology

pub type Reason =
  | loose
  | disconnected
  | dead_end(point: Size)  // No other equipment is there, even across a boundary join.

// The item is an index in the grid's equipment, and the reason is that of its first such end.
pub data Dangling { item: Size, reason: Reason }

pub fn find(grid: Grid) -> List<Dangling> {
  places = topology.group_points(grid, :place)
  var equipment_at = List.filled(places.count, 0)
  for item in grid.equipment {
    for place in Set.of(item.points().map(point => places.of[point])) { equipment_at[place] += 1 }
  }

  var found = List<Dangling>()
  for at, item in grid.equipment {
    reasons = item.ends.filter_map(end => match end.link {
      :loose => Reason.loose
      :disconnected(_) => Reason.disconnected
      :at(point) => if equipment_at[places.of[point]] == 1 { Reason.dead_end(point) } else { none }
    })

    if reasons.first() is some(reason) { found.push(Dangling { item: at, reason }) }
  }

  found
}
