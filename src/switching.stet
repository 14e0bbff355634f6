// The switch positions that a planner tries for one run, in place of the files'.
import ./catalog { Catalog, Refusal }
import ./grid { Position }

pub type Trial { pub readonly positions: Map<Text, Position> = Map() }  // by the switches' ids
  claim every _, position in @positions { position != :unknown }

// The real network.
pub const no_trial = Trial {}

pub fn Trial.of(files: Catalog, opened: [Text], closed: [Text]) -> Trial {
  claim succeeds == every id in opened + closed { can_set(files, opened, closed, id) }

  // It has just the named switches, so neither the options' order nor a repeat can matter.
  claim if succeeds {
    every id: Text {
      (result.positions.get(id) == :open) == opened.has(id)
        and (result.positions.get(id) == :closed) == closed.has(id)
    }
  }

  to_open = Set.of(opened)
  to_close = Set.of(closed)
  var positions = Map<Text, Position>()

  // They're sorted, so that the order of the options can't decide which id is refused.
  ids = (opened + closed).sorted()
  for done, id in ids {
    invariant every past in ids[..done] {
      can_set(files, opened, closed, past) and positions.has(past)
    }

    invariant every past, position in positions {
      if position == :open { opened.has(past) } else { position == :closed and closed.has(past) }
    }

    check_switch(files, id)
    if to_open.has(id) and to_close.has(id) {
      fail Refusal { message: "can't set {id}, which is given to both --open and --close" }
    }

    positions[id] = if to_open.has(id) { :open } else { :closed }
  }

  Trial { positions }
}

spec fn can_set(files: Catalog, opened: [Text], closed: [Text], id: Text) -> Bool {
  files.objects.get(id)?.kind == :switch and not (opened.has(id) and closed.has(id))
}

fn check_switch(files: Catalog, id: Str) {
  object = files.objects.get(id)
    else fail Refusal { message: "can't set {id}, which no file defines" }
  if object.kind != :switch {
    fail Refusal { message: "can't set {id}, since {object.class} isn't a supported switch class" }
  }
}

// A phrase for each named switch, such as "open: coupler", in the order of their ids.
pub fn Trial.phrases(self) -> List<Text> {
  @positions.keys().sorted().map(id => "{@positions[id].name}: {id}")
}
