<?xml version="1.0" encoding="UTF-8"?>
<!-- A transformer at the border, and a feeder behind a breaker. -->
<rdf:RDF xmlns:rdf="http://www.w3.org/1999/02/22-rdf-syntax-ns#"
         xmlns:cim="http://iec.ch/TC57/CIM100#">
  <cim:BaseVoltage rdf:ID="kv400">
    <cim:BaseVoltage.nominalVoltage>400</cim:BaseVoltage.nominalVoltage>
  </cim:BaseVoltage>
  <cim:VoltageLevel rdf:ID="town_hv">
    <cim:VoltageLevel.BaseVoltage rdf:resource="#kv400"/>
  </cim:VoltageLevel>
  <cim:BaseVoltage rdf:ID="kv110">
    <cim:BaseVoltage.nominalVoltage>110</cim:BaseVoltage.nominalVoltage>
  </cim:BaseVoltage>
  <cim:VoltageLevel rdf:ID="town_mv">
    <cim:VoltageLevel.BaseVoltage rdf:resource="#kv110"/>
  </cim:VoltageLevel>
  <cim:ConnectivityNode rdf:ID="s1">
    <cim:ConnectivityNode.ConnectivityNodeContainer rdf:resource="#town_hv"/>
  </cim:ConnectivityNode>
  <cim:ConnectivityNode rdf:ID="s2">
    <cim:IdentifiedObject.name>Town</cim:IdentifiedObject.name>
    <cim:ConnectivityNode.ConnectivityNodeContainer rdf:resource="#town_mv"/>
  </cim:ConnectivityNode>
  <cim:ConnectivityNode rdf:ID="s3">
    <cim:ConnectivityNode.ConnectivityNodeContainer rdf:resource="#town_mv"/>
  </cim:ConnectivityNode>
  <cim:ConnectivityNode rdf:ID="s4">
    <cim:IdentifiedObject.name>Quarry</cim:IdentifiedObject.name>
    <cim:ConnectivityNode.ConnectivityNodeContainer rdf:resource="#town_mv"/>
  </cim:ConnectivityNode>

  <cim:PowerTransformer rdf:ID="step_down">
    <cim:IdentifiedObject.name>Town 400/110</cim:IdentifiedObject.name>
  </cim:PowerTransformer>
  <cim:Terminal rdf:ID="step_down.1">
    <cim:Terminal.ConductingEquipment rdf:resource="#step_down"/>
    <cim:Terminal.ConnectivityNode rdf:resource="#s1"/>
  </cim:Terminal>
  <cim:Terminal rdf:ID="step_down.2">
    <cim:Terminal.ConductingEquipment rdf:resource="#step_down"/>
    <cim:Terminal.ConnectivityNode rdf:resource="#s2"/>
  </cim:Terminal>

  <cim:Breaker rdf:ID="feeder_breaker"/>
  <cim:Terminal rdf:ID="feeder_breaker.1">
    <cim:Terminal.ConductingEquipment rdf:resource="#feeder_breaker"/>
    <cim:Terminal.ConnectivityNode rdf:resource="#s2"/>
  </cim:Terminal>
  <cim:Terminal rdf:ID="feeder_breaker.2">
    <cim:Terminal.ConductingEquipment rdf:resource="#feeder_breaker"/>
    <cim:Terminal.ConnectivityNode rdf:resource="#s3"/>
  </cim:Terminal>

  <cim:ACLineSegment rdf:ID="feeder">
    <cim:IdentifiedObject.name>Town to quarry</cim:IdentifiedObject.name>
  </cim:ACLineSegment>
  <cim:Terminal rdf:ID="feeder.1">
    <cim:Terminal.ConductingEquipment rdf:resource="#feeder"/>
    <cim:Terminal.ConnectivityNode rdf:resource="#s3"/>
  </cim:Terminal>
  <cim:Terminal rdf:ID="feeder.2">
    <cim:Terminal.ConductingEquipment rdf:resource="#feeder"/>
    <cim:Terminal.ConnectivityNode rdf:resource="#s4"/>
  </cim:Terminal>
</rdf:RDF>
