// Networks that several of these tests start from.
import ../cim_samples { describe, equipment, join, level, point, value }
import ../flow_samples { line, load }

// A line from a to a town at b, with no source yet.
pub fn town() -> Text {
  level("hv", "110")
    + point("a", "hv")
    + point("b", "hv")
    + line("tie", ["a", "b"])
    + load("town", "b", "p=40 q=10")
}

pub fn west() -> Text {
  level("hv", "110")
    + point("a", "hv")
    + point("b", "hv")
    + point("c", "hv")
    + equipment("EnergySource", "grid", ["a"])
    + equipment("Breaker", "s", ["a", "b"])
    + equipment("ACLineSegment", "bypassed", ["a", "b"])
    + equipment("ACLineSegment", "tie", ["b", "c"])
    + describe("b", value("IdentifiedObject.name", "Mill"))
}

pub fn east(kilovolts: Str) -> Text {
  level("border", kilovolts)
    + level("lv", "0.4")
    + point("x", "border")
    + point("y", "lv")
    + point("z", "lv")
    + equipment("PowerTransformer", "t", ["x", "y", "z"])
    + join("j", ["c", "x"])
}
