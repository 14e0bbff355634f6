# Reviews

## 2027-01-07, at 20eebb7, after `--open` and `--close`
### What I tried
- 3,000 random networks, shuffled over three files, with switches moved by options in any order. The
  bus table, the case, the `Set` lines and the exit code all matched a model that I wrote from the
  tickets and NOTES.md.
- Trials on switches that are out of service, disconnected, disputed, short of an end or between two
  voltages, and with odd ids. Numbers at the ends of their range. Headers, CIM's other properties,
  markup inside names and comments, and one document inside another.
- Pipes, links, a file given twice, 5,000 files and a full disk. Nineteen lopsided models of 100,000
  parts, such as one huge join or transformer, took at most 7 seconds each. README.md's largest
  models took about as long as it says, but more memory (see below).

### Bugs
**1. A machine's mode on another kind of source turns that source into a load, and passes as clean.**

    <rdf:RDF xmlns:rdf="http://www.w3.org/1999/02/22-rdf-syntax-ns#"
             xmlns="http://iec.ch/TC57/CIM100#">
      <ConnectivityNode rdf:ID="a"/>
      <ExternalNetworkInjection rdf:ID="grid">
        <ExternalNetworkInjection.p>-5</ExternalNetworkInjection.p>
        <ExternalNetworkInjection.q>0</ExternalNetworkInjection.q>
      </ExternalNetworkInjection>
      <Terminal rdf:ID="grid.1">
        <Terminal.ConductingEquipment rdf:resource="#grid"/>
        <Terminal.ConnectivityNode rdf:resource="#a"/>
      </Terminal>
      <SynchronousMachine rdf:about="#grid">
        <SynchronousMachine.operatingMode rdf:resource="#SynchronousMachineOperatingMode.motor"/>
      </SynchronousMachine>
    </rdf:RDF>

- Right: not clean, with exit code 1 and no case. Only a SynchronousMachine has a mode, so the last
  description has the wrong id or class. NOTES.md says that a property on a class that can't have it
  prevents a clean verdict, and only takes a SynchronousMachine for a motor. `RotatingMachine.p` in
  the same place is reported, with `--case`.
- Seen: `Verdict: clean` and exit code 0, with I1 listed as unsupplied. `--case` prints a case with no
  generator and no reference bus, where bus 1 has type 4 and a Pd of -5. An EnergySource does the same.
- A test in src/resolve.tests lets an EnergySource have a mode, so the owner may overrule this. No
  ticket asks for it.

### For the owner to decide
I saw each of these. None breaks a rule as it's written.
1. **Memory.** README.md gave 2 GB for a million points and 3.5 GB for a case of 600,000 lines. With
   the Go reader's process they take 5.5 GB and 9 GB, and README.md now says so. A million points in
   one file of 2.2 GB, with long ids and descriptions, ended in a panic and exit code 101 on a
   machine with 24 GB. The reader had been killed, probably for lack of memory. Do files get so large?
2. **An outage on an unsupported class is skipped.** With `Equipment.inService` false on a machine's
   GeneratingUnit, the machine still supplies its island, and the verdict is clean. On a
   PowerTransformerEnd it leaves the transformer connected, and only `--case` reports it.
3. **A machine with no mode is a source,** even if its `SynchronousMachine.type` is condenser. So if
   the file of modes is left off, an island that only has a condenser is supplied, and clean.
4. **A case can be clean with equipment missing.** A 500 MW load whose terminal names no point is only
   `% left out`, like one that's switched off. If a transformer's third terminal is missing, and its
   third winding names none, it gets a two-winding row, and nothing mentions the third.
5. **Unlikely values make a clean case.** Swapping the windings of a 400/110 kV transformer gives a
   ratio of 0.075625, though their `TransformerEnd.BaseVoltage` shows the mistake. A shunt with -2
   sections has its Bs negated.
6. **A trial's CSV doesn't say that it's a trial,** once it's saved without standard error. And with
   `--csv`, closing a switch that's out of service, or has a disconnected terminal, prints
   `Set closed` and a clean verdict, with no sign that it connects nothing.
7. **Two gaps that the documents already give:** `ACDCTerminal.isOn` false leaves a terminal connected,
   and a name such as `=1+1` goes into the CSV as a formula. Both pass as clean.

## 2027-01-07, at 8a82218, a second review of the same code
### What I tried
I looked mostly at damaged files, and at the tables that the review above didn't compare. The code
hasn't changed since then, so that review's bug and its seven points still stand.
- Each example file cut short at every byte. All 7,284 were refused, with no output.
- 12,000 random edits of those files, with `--case`, and with expat to say which were still XML. None
  panicked. Some that aren't XML passed as clean, such as with a damaged declaration or comment, but
  those all gave the undamaged case.
- About 1,000 one-letter slips in `Equipment.inService` and `ACDCTerminal.connected`, and 66 of CIM's
  other properties, none of which was taken for a slip.
- 3,000 random networks, of which 1,322 were broken, each shuffled over three files twice. Both CSV
  tables, the dangling equipment, the unsupplied islands and the exit code matched a model of my own.
  Names with quotes, line breaks and direction marks broke no table.
- 33,198 branch rows, from numbers of up to 300 digits and from ties, matched Python's exact fractions.
- Odd options, closed standard streams, a file name that isn't UTF-8, the program reached through a
  link, odd voltages and sequence numbers, ids at the limit, and files of up to 2.2 GB.

### Bugs
**1. Some one-letter slips in a property aren't noticed, so an outage is lost and passes as clean.**
Save this as outage.xml, with its accented `í`, and run `tmp/main example/*.xml outage.xml`.

    <rdf:RDF xmlns:rdf="http://www.w3.org/1999/02/22-rdf-syntax-ns#"
             xmlns:cim="http://iec.ch/TC57/CIM100#">
      <cim:SynchronousMachine rdf:about="#hydro">
        <cim:Equipment.inServíce>false</cim:Equipment.inServíce>
      </cim:SynchronousMachine>
    </rdf:RDF>

- Right: not clean, with exit code 1, I1 unsupplied and no case, as `Equipment.inServace` gives.
  NOTES.md says that a name with one letter added or changed counts as an invalid value.
- Seen: exactly example/expected.txt, with `Verdict: clean` and I1 supplied. `--case` prints exactly
  example/expected.m, where the machine that's out of service generates 152 MW.
- Every slip that I tried with a letter outside ASCII passed, in `ACDCTerminal.connected` too. That
  includes a Turkish `ı`, and a Cyrillic `с` or `о`, which look just like the right letters.
- One ASCII slip passed as well: a dot for the prefix's colon, as in `<cim.Equipment.inService>`. In
  example/north.xml, changing the first `<cim:Terminal.ConnectivityNode` in that way gives a clean
  case with no generator, which ends with `% left out: hydro`.

**2. An id of exactly 1000 bytes can be defined, but not described.** This is unlikely to hurt anyone.
With ID as 1000 `a`s, put these in a file like the one above:

    <cim:Breaker rdf:ID="ID"/>
    <cim:Breaker rdf:about="#ID" cim:Switch.open="true"/>

- Right: it's read, as it is with 999. NOTES.md only refuses an id of over 1000 bytes, and an id has
  no `#`. The same id is accepted if its position is in its definition.
- Seen: exit code 2, and `Breaker has an id of over 1000 bytes`.

### For the owner to decide
I saw each of these. The first three pass as clean.
1. **Other ways to state an outage are skipped.** With an SvStatus whose `SvStatus.inService` is false
   for hydro, it still supplies I1. With a SwitchPhase of dam_breaker whose `SwitchPhase.closed` is
   false, the breaker stays closed.
2. **A closed breaker may have both terminals on one point,** as after a careless copy. It then joins
   nothing, as if it had lost an end. If other equipment is at that point, it isn't even listed as
   dangling.
3. **A voltage under one of CIM's parent classes may be skipped.** `ProtectedSwitch.BaseVoltage` of
   110 kV on the 400 kV dam_breaker goes unnoticed, though `Switch.BaseVoltage` and
   `Conductor.BaseVoltage` are reported. Connector, ShuntCompensator, EnergyConnection and
   RegulatingCondEq are skipped too.
4. **`--csv buses --csv lines` prints just the lines,** with no warning. So here the order of the
   options picks the table. Should it be refused?
5. **A header with no id, or with `rdf:about=""`, gets the whole run refused,** even if its class isn't
   supported. README.md says that other classes are skipped, and NOTES.md doesn't list this refusal.
6. **Text that's never used can take ten times its size in memory.** One file of 1.1 GB, nearly all
   `IdentifiedObject.description`, took 11 GB. I stopped one of 2.2 GB when it reached 18 GB. The same
   amount in twenty files took 2 GB, and one file with 2.2 GB of comments took 7 GB. Both were read.
   So the panic in the review above was very likely lack of memory, and splitting the file should
   avoid it.
