Neighborhood,Car,Bus,Bike,Walk
Hill,35,45,2,18
Port,20,40,8,12
Mill,61,3,30,16
Ford,70,6,15,9
