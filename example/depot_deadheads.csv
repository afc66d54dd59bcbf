from,to,minutes
College,Harbor,20
Central,Harbor,15
Garage,Airport,25
Garage,Central,10
Garage,Harbor,30
Airport,Garage,25
Central,Garage,15
College,Garage,12
