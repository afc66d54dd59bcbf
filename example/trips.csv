trip,from,start,to,end
101,Central,6:00,Airport,6:40
102,Airport,6:50,Central,7:30
201,Harbor,6:20,College,7:00
202,Harbor,7:30,College,8:10
N1,Central,23:40,Airport,24:20
N2,Airport,24:30,Central,25:10
