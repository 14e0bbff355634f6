// Writes a case in MATPOWER's format. The columns that the files don't give are constants.
import printf
import ./fraction { Fraction }
import ./power_flow { Bus, Case, Generator, Row, base_mva }

pub fn text(case: Case) -> Text {
  proved require case.is_clean()

  var output = "function mpc = stitched\nmpc.version = '2';\nmpc.baseMVA = {base_mva};\n"
  output.add("mpc.bus = [\n")
  for at, bus in case.buses { output.add(bus_line(at, bus)) }

  output.add("];\nmpc.gen = [\n")
  for generator in case.generators { output.add(generator_line(generator)) }

  output.add("];\nmpc.branch = [\n")
  for branch in case.branches {
    for row in branch.rows { output.add(branch_line(branch.id, row)) }
  }

  output.add("];\n")
  for id in case.left_out { output.add(comment("left out: {id}")) }
  for phrase in case.trial.phrases() { output.add(comment("set {phrase}")) }

  output
}

// An id mustn't be able to end the line, since the case is run as code.
fn comment(words: Str) -> Text { "% {printf.replace_control_chars(words)}\n" }

fn pair(first: Fraction, second: Fraction) -> Text {
  "{first.rounded_text()} {second.rounded_text()}"
}

// bus_i type Pd Qd Gs Bs area Vm Va baseKV zone Vmax Vmin
fn bus_line(at: Size, bus: Bus) -> Text {
  demand = bus.demand()
  ending: Text = if bus.star_of is some(id) { " {comment(id)}" } else { "\n" }
  "{at + 1} {bus.bus_type.code} {pair(demand.p, demand.q)} 0 {bus.shunt_power().rounded_text()}"
    + " {bus.island + 1} 1 0 {bus.kilovolts.rounded_text()} 1 1.1 0.9;{ending}"
}

// bus Pg Qg Qmax Qmin Vg mBase status Pmax Pmin
fn generator_line(generator: Generator) -> Text {
  "{generator.bus + 1} {pair(generator.output.p, generator.output.q)}"
    + " 9999 -9999 1 {base_mva} 1 9999 -9999; {comment(generator.id)}"
}

// fbus tbus r x b rateA rateB rateC ratio angle status angmin angmax
fn branch_line(id: Str, row: Row) -> Text {
  ratio = row.ratio?.rounded_text() else "0"
  "{row.from + 1} {row.to + 1} {pair(row.impedance.r, row.impedance.x)}"
    + " {row.charging.rounded_text()} 0 0 0 {ratio} 0 1 -360 360; {comment(id)}"
}
