CMF?:+'
MSG+TNG-001'
  DAT+20270107'
  PTY+CARRIER+Atlas Lines'
  VSL+9321483+L?'ETOILE DU SUD'
    POL+ESALG'
    POD+MAPTM'
    CON+ATLU1234561+45G1'
      SEL+884213'
      GDS+080510+Oranges:برتقال'
        WGT+21000:KG'
      WGT+24800:KG'
END+12+TNG-001'
MSG+TNG-002'
  DAT+20270107'
  VSL+9406738+BAHIA'
    POL+FRMRS'
    POD+MAPTM'
    CON+BAHU7654320+22G1'
      GDS+870899+Car parts'
        WGT+9000:KG'
END+9+TNG-002'
FIN+2'
CMF\^|~
MSG|CAS-77~DAT|20270108~VSL|9176187|L'ATLAS~POL|SNDKR~POD|MACAS~
CON|ATLU0000018|22G1~WGT|2200^KG~END|8|CAS-77~
FIN|1~
