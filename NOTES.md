# Notes
There's no open question about the spec. README.md explains the terms that are used here.

## Rules that must always hold
1. Two points share a bus exactly when closed switches or declared boundary joins connect them. A line
   or a transformer merges no points, and always keeps its row.
2. An island is listed as unsupplied exactly when no source reaches it.
3. A clean verdict means that every switch has a position, that every closed switch has both of its
   ends, and that the voltage changes only across a transformer or an open connection. So no bus mixes
   voltage levels, whether its points' containers or its equipment give them.
4. Broken or contradictory input is refused or reported, and never passes as clean. That leaves out
   what isn't read, differing names and repeated sequence numbers.
5. The order of the files or of the options doesn't change the tables, the case or the verdict.
6. A machine never supplies an island, or counts at a bus of a case, while the files put it or its
   unit out of service.
7. Only a SynchronousMachine is ever taken for a motor or a condenser.
8. A printed case counts every load, machine, source, shunt, line and transformer exactly once: at
   its own buses with the files' values, or as left out.
9. In a case, each supplied island has exactly one reference bus, and no other island has any.
10. Only the switches that `--open` and `--close` name move, and only their positions change.
11. A trial never passes for the real network: its verdict and its case list each named switch.

## Other rules
### Files and ids
- Ids are shared by all the files, so regions may refer to one shared point in place of a join. An id
  that's defined twice is refused, apart from a BaseVoltage's.
- An object with no id, or with `rdf:about=""`, gets the run refused, even if it's a header.
- An id of over 1000 bytes is refused, and so is such a class or property, counting its namespace. An
  id of exactly 1000 bytes can be defined but not described, since the `#` counts.
- A DOCTYPE, a nested object, or a supported class or property in an unknown namespace is refused.
  Any attribute on a property counts as a nested object, apart from `rdf:resource`, `rdf:datatype`,
  `rdf:parseType` and XML's own.
- A reference to `other.xml#x` or `urn:uuid:x` isn't followed, and prevents a clean verdict.
- No file overrules another. If two give a switch different positions, it has none.
- An object that's given several names takes the first that isn't empty, in the order of their bytes.

### Classes and properties
- The definition's class decides what an object is, and so where a property is read, skipped or
  misplaced. An id that's only described isn't defined, so a supported property on it prevents a clean
  verdict, whatever class its description has.
- A description may use any class of the object's kind, such as Switch for a Breaker, or one that
  isn't supported. Another supported class prevents a clean verdict, and the equipment, terminal or
  join connects nothing. An `rdf:type` counts as a description, so it can't define an object.
- A property is misplaced on a class that can't have it, as `Switch.open` is on a line. That prevents
  a clean verdict. If it's `open`, `connected` or `inService`, that equipment, terminal or join
  connects nothing.
- `ACDCTerminal.connected` and `ACDCTerminal.sequenceNumber` are skipped on a DCTerminal or an
  ACDCConverterDCTerminal, whatever their values. They're misplaced on any other class but Terminal.
- A property that looks misspelled counts as an invalid value of the one that it resembles.
  `IdentifiedObject.name` isn't checked this way. A name looks misspelled if:
  - it differs by the case of ASCII letters or by one slip, which is a character added, dropped or
    changed, ASCII or not, or two that are swapped;
  - it has no class, gives a flag another class, or has another class of its object's kind, as
    `Terminal.sequenceNumber` does. A `BaseVoltage` with no class is taken for a VoltageLevel's, so on
    equipment it's reported as misplaced;
  - it's the exact full name with something in front, which ends in a dot, as in `cim.Switch.open`, or
    is anything at all if the name has no namespace, as `cimSwitch.open` may;
  - it's an unknown property of BoundaryJoin, or is unknown and in this program's namespace.

### Switches and ends
- `Switch.normalOpen` isn't a position. A switch with no position connects nothing.
- A terminal with `connected` false, or on equipment with `inService` false, is attached to nothing,
  even on a closed switch.
- A closed switch with fewer than two terminals, or with one that names no point, prevents a clean
  verdict, in service or not, and is also listed as dangling. A missing end on anything else is only
  listed. `ConnectivityNode.Terminals` and `ConductingEquipment.Terminals` aren't read.
- A closed switch may have both ends on one point. It then joins nothing, and that's clean.
- A switch or a line with more than two terminals prevents a clean verdict, and so does a source,
  a load or a busbar with more than one. It's then attached to nothing.
- Equipment dangles if an end is missing or disconnected, or if no other equipment is at that end's
  point or a point that's joined to it. An open switch counts as other equipment. An end that's left
  out because it's in doubt is listed as disconnected, and the verdict gives the reason.
- A line's ends go by their terminals' sequence numbers, and then by id. A repeated number is
  allowed. A terminal that has no number, or is missing, takes the lowest from 1 that's free.

### Machines
- A SynchronousMachine that runs as a motor or a condenser isn't a source. A mode is read from the
  word after its last dot, whatever comes before that. On any other source a mode is misplaced, and
  the tables still count it as a source.
- Machines may share a unit, and needn't have one. A unit is any defined object of a class that isn't
  supported, and one that no machine names changes nothing.
- If a machine's `RotatingMachine.GeneratingUnit` is broken, disputed or misspelled, or leads to a
  supported class, the verdict isn't clean and the machine is attached to nothing. The same goes if
  its unit's `Equipment.inService` is invalid, disputed or misspelled, which is one problem for the
  unit. The reference is misplaced on any other supported class, and skipped on an unsupported one.
- A unit's other mistakes, such as a misplaced `Switch.open` or a description of a supported class,
  prevent a clean verdict, but don't detach its machines.

### Voltages
- Voltages are compared by their value, to the nearest volt, and not by their ids. So 380 kV and
  400 kV are different levels.
- A point gets a voltage from its VoltageLevel or Bay, and from all equipment that has a terminal
  naming it, even if that's open, disconnected, out of service or in doubt. Without one it prevents a
  clean verdict, unless it's alone on its bus.
- The kV column lists every voltage on the bus, lowest first, as `110/400`. More than one prevents a
  clean verdict, even on a bus of one point. The problem names a point or equipment at each.
- Equipment's voltage is optional. If it's broken, disputed, misplaced or misspelled, it gives none,
  and prevents a clean verdict. A PowerTransformer's is checked in the same way, but counts nowhere.
- `TransformerEnd.BaseVoltage` and `TopologicalNode.BaseVoltage` are skipped. So is a voltage under
  some parent classes, such as `ProtectedSwitch.BaseVoltage`, and `ConductingEquipment.BaseVoltage`
  on an unsupported class that has no terminal.
- Buses of different known voltages prevent a clean verdict if a chain of lines or series
  compensators connects them by attached ends, even through buses with no voltage. Those keep their
  `?`. One problem names two such buses for each connected set. A mixed bus has its own problem, so
  this one names it only if it lacks the one voltage that the set's unmixed buses have.

### The report
- Buses and islands are numbered in the order of their points' ids, so a number may change when a
  switch moves. A bus takes the name of its first named point.
- In the line table, `-` is an end that's on no bus, and To has every end after the first.
- A row isn't lined up with the rest of its table if a cell before its last is over 256 bytes.
- The order of the files can change which place or which bad value a problem's message quotes.
- If `--csv` is given more than once, the last picks the table. This is an exception to rule 5.
- CSV cells aren't escaped for a spreadsheet, which would run a name that starts with `=`.

### With `--case`
- Its values are checked like other properties, even on what's left out. Numbers agree if they're
  equal in value. A value that's missing where it's needed is a problem, which names the object and
  the property.
- A value is misplaced on any class but its own, even one of the same kind, as `ACLineSegment.bch` is
  on a SeriesCompensator.
- PowerTransformerEnd is a supported class, and isn't equipment. It's a problem if one names a
  terminal that isn't a transformer's, but one that names no terminal isn't mentioned.
  `PowerTransformerEnd.PowerTransformer` isn't read.
- Each attached terminal of a transformer needs exactly one PowerTransformerEnd. If the transformer
  is left out, it may have none. A terminal that isn't attached may have any number.
- A winding's ratedU isn't checked against its bus's voltage, so swapped windings make a clean case.
- A load, machine, source or shunt that isn't attached is left out, and so is a line or a transformer
  with fewer than two attached ends. So equipment with a missing end may be just left out of a clean
  case. What's left out needs no values, and nor does an end that isn't attached.
- Pd and Qd sum the attached loads, motors and condensers. Bs sums bPerSection × sections × kV².
  Sections may be a fraction, and bPerSection may be negative.
- A bus's type is 4 in an unsupplied island, 2 with a source, and otherwise 1. A supplied island's
  reference bus, of type 3, is that of its first ExternalNetworkInjection by id, or else of its source
  with the greatest Pg before rounding, the first by id in a tie.
- A bus's kV is the bus table's, to the nearest volt. A `?` bus takes the voltage of the buses that a
  chain of lines connects it to. Failing that, its baseKV is 0, and a branch row or an attached shunt
  there is a problem.
- Each attached source has a generator's row, with its values negated.
- Generators, branches and what's left out go in the order of their ids' bytes. A branch's attached
  ends are in the line table's order, and may share a bus.
- A line's r and x are multiplied by 100/kV², and its bch by kV²/100. Its ratio is 0.
- A winding's t is ratedU over its bus's kV, and its z is its r or x times 100/ratedU². Two attached
  windings make one row, with ratio t1/t2 and impedance (z1+z2) × t2².
- Three or more get a star bus, and a row to it from each winding's bus, with that winding's z and t.
  Star buses are numbered after the others, by transformer id. Each is in its transformer's island,
  at its first attached winding's ratedU.
- A row whose r and x both print as 0 is a problem, which names the equipment. So is a transformer's
  row whose ratio prints as 0, since MATPOWER would take that for 1.
- When a number is rounded for printing, a tie goes away from 0.

### With `--open` and `--close`
- A named switch counts as open or closed in every rule above. So closing one that has a missing end
  prevents a clean verdict, and opening it leaves it just listed as dangling.
- The files' `Switch.open` is still checked on a named switch, so a misspelled one prevents a clean
  verdict, as an invalid or disputed one does.
- The argument after the option is the id, even if it starts with a dash.
- If several ids are refused, the message names the first in the order of their bytes. The `Set`
  lines are in that order too, and are printed whether or not the verdict is clean.
- With `--csv` the `Set` lines go to standard error, so nothing in the CSV itself marks it as a trial.
