District,Neighborhood,Car,Bus,Bike
North,Hill,10,2,14
South,Mill,8,6,25
North,Port,20,0,31
South,Ford,9,19,12
East,Quay,44,27,3
East,Moor,35,16,9
