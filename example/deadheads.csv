from,to,minutes
College,Harbor,20
Central,Harbor,15
