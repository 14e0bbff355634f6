#!/bin/sh
# Prints the case of a long chain of lines, with a machine and a transformer of three windings at
# every tenth point. All the loads are on one bus, and all the machines share a unit, which is
# described once for each. An argument sets the chain's length.
set -eu
links=${1:-20000}

awk -v links="$links" '
  function value(tag, text) { return "<" tag ">" text "</" tag ">" }
  function refer(tag, id) { return "<" tag " rdf:resource=\"#" id "\"/>" }
  function define(class, id, body) { print "<" class " rdf:ID=\"" id "\">" body "</" class ">" }
  function terminal(owner, number, point) {
    define("Terminal", owner "." number,
      refer("Terminal.ConductingEquipment", owner) refer("Terminal.ConnectivityNode", "p" point))
  }
  BEGIN {
    print "<rdf:RDF xmlns:rdf=\"http://www.w3.org/1999/02/22-rdf-syntax-ns#\""
    print " xmlns=\"http://iec.ch/TC57/CIM100#\">"
    define("BaseVoltage", "kv", value("BaseVoltage.nominalVoltage", 110))
    define("VoltageLevel", "level", refer("VoltageLevel.BaseVoltage", "kv"))
    define("HydroGeneratingUnit", "unit", "")

    # Only the first point has a voltage, which the lines pass on.
    define("ConnectivityNode", "p0", refer("ConnectivityNode.ConnectivityNodeContainer", "level"))
    for (i = 1; i <= links; i++) {
      define("ConnectivityNode", "p" i, "")
      define("ACLineSegment", "line" i, value("ACLineSegment.r", "1.21") \
        value("ACLineSegment.x", "12.100000381469727") value("ACLineSegment.bch", "1E-4"))
      terminal("line" i, 1, i - 1)
      terminal("line" i, 2, i)
      define("EnergyConsumer", "load" i,
        value("EnergyConsumer.p", "0.1") value("EnergyConsumer.q", "1e-" (20 + i % 381)))
      terminal("load" i, 1, 0)
      if (i % 10 != 0) continue

      define("SynchronousMachine", "gen" i, refer("RotatingMachine.GeneratingUnit", "unit") \
        value("RotatingMachine.p", -i) value("RotatingMachine.q", 0))
      print "<GeneratingUnit rdf:about=\"#unit\">" value("Equipment.inService", 1) "</GeneratingUnit>"
      terminal("gen" i, 1, i)
      define("PowerTransformer", "t" i, "")
      for (end = 1; end <= 3; end++) {
        terminal("t" i, end, i - end)
        define("PowerTransformerEnd", "t" i ".w" end,
          refer("TransformerEnd.Terminal", "t" i "." end) value("PowerTransformerEnd.ratedU", 121) \
          value("PowerTransformerEnd.r", 0) value("PowerTransformerEnd.x", "14.641"))
      }
    }
    print "</rdf:RDF>"
  }' > chain.xml
"$PROGRAM" --case chain.xml > out 2> err

count() { grep -c -- "$1" out; }

test "$(cat err)" = 'Verdict: clean'
grep -qx "1 1 $((links / 10)) 0 0 0 1 1 0 110 1 1.1 0.9;" out
test "$(count ' 110 1 1.1 0.9;$')" = $((links + 1))
test "$(count ' 1 0 0 0 0 1 1 0 121 1 1.1 0.9; % t')" = $((links / 10))
test "$(count ' 0 9999 -9999 1 100 1 9999 -9999; % gen')" = $((links / 10))
test "$(count ' 0.01 0.1 0.0121 0 0 0 0 0 1 -360 360; % line')" = "$links"
test "$(count ' 0 0.1 0 0 0 0 1.1 0 1 -360 360; % t')" = $((links / 10 * 3))

# The last machine is the greatest, so it has the one reference bus.
test "$(grep '^[0-9]* 3 .* 1.1 0.9;$' out | cut -d ' ' -f 1)" \
  = "$(grep "% gen$links\$" out | cut -d ' ' -f 1)"
