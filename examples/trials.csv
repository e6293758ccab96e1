build,floor,payload,hours,faults
2.9.0,epoxy,300kg,210.5,4
2.9.0,concrete,300kg,120,9
2.9.1,epoxy,300kg,180,3
2.9.1,epoxy,empty,95,0
2.10.0-rc1,epoxy,300kg,150.25,3
2.10.0-rc1,concrete,300kg,140,12
2.10.0-rc2,,,0,0
2.10.0,epoxy,300kg,160,17
2.10.0,concrete,300kg,90,31
2.10.1,epoxy,300kg,130,15
2.10.1,steel,300kg,60,22
2.10.2,steel,300kg,75.5,25
