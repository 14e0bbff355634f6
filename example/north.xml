<?xml version="1.0" encoding="UTF-8"?>
<!-- A generator, its breaker, and a line to the border. -->
<rdf:RDF xmlns:rdf="http://www.w3.org/1999/02/22-rdf-syntax-ns#"
         xmlns:cim="http://iec.ch/TC57/CIM100#">
  <cim:BaseVoltage rdf:ID="kv400">
    <cim:BaseVoltage.nominalVoltage>400</cim:BaseVoltage.nominalVoltage>
  </cim:BaseVoltage>
  <cim:VoltageLevel rdf:ID="dam_hv">
    <cim:VoltageLevel.BaseVoltage rdf:resource="#kv400"/>
  </cim:VoltageLevel>
  <cim:ConnectivityNode rdf:ID="n1">
    <cim:IdentifiedObject.name>Dam</cim:IdentifiedObject.name>
    <cim:ConnectivityNode.ConnectivityNodeContainer rdf:resource="#dam_hv"/>
  </cim:ConnectivityNode>
  <cim:ConnectivityNode rdf:ID="n2">
    <cim:ConnectivityNode.ConnectivityNodeContainer rdf:resource="#dam_hv"/>
  </cim:ConnectivityNode>
  <cim:ConnectivityNode rdf:ID="n3">
    <cim:IdentifiedObject.name>Border</cim:IdentifiedObject.name>
    <cim:ConnectivityNode.ConnectivityNodeContainer rdf:resource="#dam_hv"/>
  </cim:ConnectivityNode>

  <cim:SynchronousMachine rdf:ID="hydro"/>
  <cim:Terminal rdf:ID="hydro.1">
    <cim:Terminal.ConductingEquipment rdf:resource="#hydro"/>
    <cim:Terminal.ConnectivityNode rdf:resource="#n1"/>
  </cim:Terminal>

  <cim:Breaker rdf:ID="dam_breaker"/>
  <cim:Terminal rdf:ID="dam_breaker.1">
    <cim:Terminal.ConductingEquipment rdf:resource="#dam_breaker"/>
    <cim:Terminal.ConnectivityNode rdf:resource="#n1"/>
  </cim:Terminal>
  <cim:Terminal rdf:ID="dam_breaker.2">
    <cim:Terminal.ConductingEquipment rdf:resource="#dam_breaker"/>
    <cim:Terminal.ConnectivityNode rdf:resource="#n2"/>
  </cim:Terminal>

  <cim:ACLineSegment rdf:ID="tie">
    <cim:IdentifiedObject.name>Dam to border</cim:IdentifiedObject.name>
  </cim:ACLineSegment>
  <cim:Terminal rdf:ID="tie.1">
    <cim:Terminal.ConductingEquipment rdf:resource="#tie"/>
    <cim:Terminal.ConnectivityNode rdf:resource="#n2"/>
  </cim:Terminal>
  <cim:Terminal rdf:ID="tie.2">
    <cim:Terminal.ConductingEquipment rdf:resource="#tie"/>
    <cim:Terminal.ConnectivityNode rdf:resource="#n3"/>
  </cim:Terminal>
</rdf:RDF>
