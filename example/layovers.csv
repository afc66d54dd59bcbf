place,minutes
Airport,10
