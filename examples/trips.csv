Neighborhood,Car,Bus,Rail,Bike,Walk,Ferry
Old Town,212,96,71,38,143,12
Harbor,164,41,3,17,58,46
Millbrook,301,27,19,2,22,0
Northgate,275,63,48,11,35,6
Orchard Hill,188,4,0,1,14,0
Riverside,143,52,26,29,61,21
University,67,118,84,132,190,9
Quarry Road,3,0,0,0,1,0
