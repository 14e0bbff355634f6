#!/bin/sh
# Stitches two regions that are each one long chain, which is the worst shape for a search.
# Every tenth link is a line, and the rest are closed breakers. An argument sets the chains' length.
set -eu
links=${1:-20000}

region() {
  awk -v region="$1" -v links="$links" -v extra="$2" '
    function terminal(owner, number, point) {
      printf "<Terminal rdf:ID=\"%s.%d\">", owner, number
      printf "<Terminal.ConductingEquipment rdf:resource=\"#%s\"/>", owner
      printf "<Terminal.ConnectivityNode rdf:resource=\"#%s%d\"/></Terminal>\n", region, point
    }
    BEGIN {
      print "<rdf:RDF xmlns:rdf=\"http://www.w3.org/1999/02/22-rdf-syntax-ns#\""
      print " xmlns=\"http://iec.ch/TC57/CIM100#\" xmlns:st=\"urn:grid-stitcher#\">" extra
      printf "<BaseVoltage rdf:ID=\"kv\">"
      print "<BaseVoltage.nominalVoltage>110</BaseVoltage.nominalVoltage></BaseVoltage>"
      printf "<VoltageLevel rdf:ID=\"%s\">", region
      print "<VoltageLevel.BaseVoltage rdf:resource=\"#kv\"/></VoltageLevel>"
      for (i = 0; i <= links; i++) {
        printf "<ConnectivityNode rdf:ID=\"%s%d\">", region, i
        printf "<ConnectivityNode.ConnectivityNodeContainer rdf:resource=\"#%s\"/>", region
        print "</ConnectivityNode>"
      }
      for (i = 1; i <= links; i++) {
        id = region "_link" i
        if (i % 10 == 0) printf "<ACLineSegment rdf:ID=\"%s\"/>\n", id
        else printf "<Breaker rdf:ID=\"%s\"><Switch.open>false</Switch.open></Breaker>\n", id
        terminal(id, 1, i - 1)
        terminal(id, 2, i)
      }
      print "</rdf:RDF>"
    }'
}

joined() { printf '<st:BoundaryJoin.ConnectivityNode rdf:resource="#%s"/>' "$1"; }

region north '' > north.xml
region south "<st:BoundaryJoin rdf:ID=\"j\">$(joined north0)$(joined south0)</st:BoundaryJoin>" \
  > south.xml
"$PROGRAM" north.xml south.xml > out

grep -qx "Buses: $((links / 5 + 1))" out
grep -qx "Lines and transformers: $((links / 5))" out
grep -qx 'Dangling equipment: 2' out
grep -qx 'Unsupplied islands: 1' out
grep -qx 'Verdict: clean' out

# A trial opens each breaker among the north's first links, and each of those adds a bus.
tried=$((links < 20000 ? links : 20000))
opened=$((tried - tried / 10))
"$PROGRAM" $(seq "$tried" | sed '/0$/d; s/^/--open=north_link/') north.xml south.xml > out

grep -qx "Buses: $((links / 5 + 1 + opened))" out
test "$(grep -c '^Set open: north_link' out)" = "$opened"
grep '^Set ' out | LC_ALL=C sort -c
grep -qx 'Verdict: clean' out

# A third file gives each of the north's links a voltage of its own, and no two are the same.
awk -v links="$links" 'BEGIN {
  print "<rdf:RDF xmlns:rdf=\"http://www.w3.org/1999/02/22-rdf-syntax-ns#\""
  print " xmlns=\"http://iec.ch/TC57/CIM100#\">"
  for (i = 1; i <= links; i++) {
    printf "<BaseVoltage rdf:ID=\"kv%d\">", i
    printf "<BaseVoltage.nominalVoltage>%d</BaseVoltage.nominalVoltage></BaseVoltage>\n", 1000 + i
    printf "<rdf:Description rdf:about=\"#north_link%d\">", i
    printf "<ConductingEquipment.BaseVoltage rdf:resource=\"#kv%d\"/></rdf:Description>\n", i
  }
  print "</rdf:RDF>"
}' > voltages.xml
code=0
"$PROGRAM" north.xml south.xml voltages.xml > out || code=$?

test "$code" = 1
test "$(grep '^Verdict' out | tr -d ,)" = "Verdict: not clean with $((links / 10 + 1)) problems"
test "$(grep -c '^- B[0-9]* mixes voltage levels: ' out)" = $((links / 10 + 1))
