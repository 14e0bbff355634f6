<?xml version="1.0" encoding="UTF-8"?>
<!-- The two regions' border points are one place. -->
<rdf:RDF xmlns:rdf="http://www.w3.org/1999/02/22-rdf-syntax-ns#"
         xmlns:cim="http://iec.ch/TC57/CIM100#"
         xmlns:st="urn:grid-stitcher#">
  <st:BoundaryJoin rdf:ID="border">
    <st:BoundaryJoin.ConnectivityNode rdf:resource="#n3"/>
    <st:BoundaryJoin.ConnectivityNode rdf:resource="#s1"/>
  </st:BoundaryJoin>
</rdf:RDF>
