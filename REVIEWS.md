# Reviews

## 2027-01-07, at 20eebb7, after `--open` and `--close`
### What I tried
- 3,000 random networks, shuffled over three files, with switches moved by options in any order. The
  bus table, the case, the `Set` lines and the exit code all matched a model that I wrote from the
  tickets and NOTES.md.
- Trials on switches that are out of service, disconnected, disputed, short of an end or between two
  voltages, and with odd ids. Numbers at the ends of their range. Headers, CIM's other properties,
  markup inside names and comments, and one document inside another.
- Pipes, links, a file given twice, 5,000 files and a full disk. Nineteen lopsided models of 100,000
  parts, such as one huge join or transformer, took at most 7 seconds each. README.md's largest
  models took about as long as it says, but more memory (see below).

### Bugs
**1. A machine's mode on another kind of source turns that source into a load, and passes as clean.**

    <rdf:RDF xmlns:rdf="http://www.w3.org/1999/02/22-rdf-syntax-ns#"
             xmlns="http://iec.ch/TC57/CIM100#">
      <ConnectivityNode rdf:ID="a"/>
      <ExternalNetworkInjection rdf:ID="grid">
        <ExternalNetworkInjection.p>-5</ExternalNetworkInjection.p>
        <ExternalNetworkInjection.q>0</ExternalNetworkInjection.q>
      </ExternalNetworkInjection>
      <Terminal rdf:ID="grid.1">
        <Terminal.ConductingEquipment rdf:resource="#grid"/>
        <Terminal.ConnectivityNode rdf:resource="#a"/>
      </Terminal>
      <SynchronousMachine rdf:about="#grid">
        <SynchronousMachine.operatingMode rdf:resource="#SynchronousMachineOperatingMode.motor"/>
      </SynchronousMachine>
    </rdf:RDF>

- Right: not clean, with exit code 1 and no case. Only a SynchronousMachine has a mode, so the last
  description has the wrong id or class. NOTES.md says that a property on a class that can't have it
  prevents a clean verdict, and only takes a SynchronousMachine for a motor. `RotatingMachine.p` in
  the same place is reported, with `--case`.
- Seen: `Verdict: clean` and exit code 0, with I1 listed as unsupplied. `--case` prints a case with no
  generator and no reference bus, where bus 1 has type 4 and a Pd of -5. An EnergySource does the same.
- A test in src/resolve.tests lets an EnergySource have a mode, so the owner may overrule this. No
  ticket asks for it.

### For the owner to decide
I saw each of these. None breaks a rule as it's written.
1. **Memory.** README.md gave 2 GB for a million points and 3.5 GB for a case of 600,000 lines. With
   the Go reader's process they take 5.5 GB and 9 GB, and README.md now says so. A million points in
   one file of 2.2 GB, with long ids and descriptions, ended in a panic and exit code 101 on a
   machine with 24 GB. The reader had been killed, probably for lack of memory. Do files get so large?
2. **An outage on an unsupported class is skipped.** With `Equipment.inService` false on a machine's
   GeneratingUnit, the machine still supplies its island, and the verdict is clean. On a
   PowerTransformerEnd it leaves the transformer connected, and only `--case` reports it.
3. **A machine with no mode is a source,** even if its `SynchronousMachine.type` is condenser. So if
   the file of modes is left off, an island that only has a condenser is supplied, and clean.
4. **A case can be clean with equipment missing.** A 500 MW load whose terminal names no point is only
   `% left out`, like one that's switched off. If a transformer's third terminal is missing, and its
   third winding names none, it gets a two-winding row, and nothing mentions the third.
5. **Unlikely values make a clean case.** Swapping the windings of a 400/110 kV transformer gives a
   ratio of 0.075625, though their `TransformerEnd.BaseVoltage` shows the mistake. A shunt with -2
   sections has its Bs negated.
6. **A trial's CSV doesn't say that it's a trial,** once it's saved without standard error. And with
   `--csv`, closing a switch that's out of service, or has a disconnected terminal, prints
   `Set closed` and a clean verdict, with no sign that it connects nothing.
7. **Two gaps that the documents already give:** `ACDCTerminal.isOn` false leaves a terminal connected,
   and a name such as `=1+1` goes into the CSV as a formula. Both pass as clean.
