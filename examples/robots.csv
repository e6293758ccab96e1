build,floor,payload,hours,faults,robot
1.1,epoxy,full,100,3,R1
1.1,epoxy,full,50,25,R7
1.2,epoxy,full,100,2,R2
1.3,epoxy,full,100,30,R3
1.3,steel,full,100,90,R4
