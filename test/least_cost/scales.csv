scale,capacity_kg,increment_kg,minimum_kg
major,2000,2,40
minor,100,0.1,2
micro,10,0.005,0.1
liquid,150,0.2,2
