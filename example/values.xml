<?xml version="1.0" encoding="UTF-8"?>
<!-- What a power flow needs. The tables skip all of it. -->
<rdf:RDF xmlns:rdf="http://www.w3.org/1999/02/22-rdf-syntax-ns#"
         xmlns:cim="http://iec.ch/TC57/CIM100#">
  <cim:SynchronousMachine rdf:about="#hydro">
    <cim:RotatingMachine.p>-152</cim:RotatingMachine.p>
    <cim:RotatingMachine.q>-20</cim:RotatingMachine.q>
  </cim:SynchronousMachine>
  <cim:ACLineSegment rdf:about="#tie">
    <cim:ACLineSegment.r>1.6</cim:ACLineSegment.r>
    <cim:ACLineSegment.x>16</cim:ACLineSegment.x>
    <cim:ACLineSegment.bch>2E-4</cim:ACLineSegment.bch>
  </cim:ACLineSegment>
  <cim:ACLineSegment rdf:about="#feeder">
    <cim:ACLineSegment.r>1.21</cim:ACLineSegment.r>
    <cim:ACLineSegment.x>12.1</cim:ACLineSegment.x>
    <cim:ACLineSegment.bch>0</cim:ACLineSegment.bch>
  </cim:ACLineSegment>
  <cim:PowerTransformerEnd rdf:ID="step_down.w1">
    <cim:TransformerEnd.Terminal rdf:resource="#step_down.1"/>
    <cim:PowerTransformerEnd.ratedU>400</cim:PowerTransformerEnd.ratedU>
    <cim:PowerTransformerEnd.r>1.6</cim:PowerTransformerEnd.r>
    <cim:PowerTransformerEnd.x>64</cim:PowerTransformerEnd.x>
  </cim:PowerTransformerEnd>
  <cim:PowerTransformerEnd rdf:ID="step_down.w2">
    <cim:TransformerEnd.Terminal rdf:resource="#step_down.2"/>
    <cim:PowerTransformerEnd.ratedU>115</cim:PowerTransformerEnd.ratedU>
    <cim:PowerTransformerEnd.r>0</cim:PowerTransformerEnd.r>
    <cim:PowerTransformerEnd.x>0</cim:PowerTransformerEnd.x>
  </cim:PowerTransformerEnd>
</rdf:RDF>
