name,length_m,slope_pct,tilt_pct,surface
Praça do Comércio,180,0,1,smooth
Rua da Prata,220,1.5,2,calcada
Driveway,2,2,-14,cobbles
Rua da Conceição,90,3,-3,asphalt
Largo da Madalena,45,7,4,calcada
Rua de Santo António,110,9,2,asphalt
Largo da Sé,35,6,-6,cobbles
Cruzes da Sé,80,-4,2,calcada
