import ./cim_samples { catalog_of, define, position }

// The files have the breakers a, b and B, and whatever `more` adds.
fn trial_of(opened: [Text], closed: [Text], more: Str = "") -> Trial {
  breakers = "a b B".words().map(id => define("Breaker", id)).join("")
  Trial.of(catalog_of([breakers, more]), opened, closed)
}

test "each named switch is listed once, in the order of the ids' bytes" {
  expect trial_of(["b", "B", "b"], ["a", "a"]).phrases() == ["open: B", "closed: a", "open: b"]
  expect trial_of([], []) == no_trial
}

test "a switch of any supported class may be named" {
  class = each("Switch", "Breaker", "Disconnector", "LoadBreakSwitch", "Fuse", "Jumper")
  expect trial_of(["x"], [], define(class, "x")).phrases() == ["open: x"]
}

test "an id that no file defines is refused, even if one describes it" {
  id: Text = each("x", "#a", "A", "")
  (opened, closed): (List<Text>, List<Text>) = each(([id], ["b"]), (["b"], [id]))
  expect trial_of(opened, closed, position("x", "true")) fails Refusal {
    message: "can't set {id}, which no file defines",
  }
}

test "another class is refused, even if it's described as a switch" {
  class = each("ACLineSegment", "Terminal", "ConnectivityNode", "GroundDisconnector")
  body = define(class, "x") + `<Breaker rdf:about="#x"><Switch.open>true</Switch.open></Breaker>`
  expect trial_of([], ["x"], body) fails Refusal {
    message: "can't set x, since {class} isn't a supported switch class",
  }
}

test "a switch can't be both opened and closed" {
  expect trial_of(["a", "b"], ["B", "b"]) fails Refusal {
    message: "can't set b, which is given to both --open and --close",
  }
}

test "the first refused id is named, in any order" {
  (opened, closed): (List<Text>, List<Text>) =
    each((["y", "x"], []), (["y"], ["x"]), ([], ["x", "y"]))
  expect trial_of(opened, closed) fails Refusal { message: "can't set x, which no file defines" }
}
