<?xml version="1.0" encoding="UTF-8"?>
<!-- Where the switches are now. -->
<rdf:RDF xmlns:rdf="http://www.w3.org/1999/02/22-rdf-syntax-ns#"
         xmlns:cim="http://iec.ch/TC57/CIM100#">
  <cim:Breaker rdf:about="#dam_breaker">
    <cim:Switch.open>false</cim:Switch.open>
  </cim:Breaker>
  <cim:Breaker rdf:about="#feeder_breaker">
    <cim:Switch.open>true</cim:Switch.open>
  </cim:Breaker>
</rdf:RDF>
