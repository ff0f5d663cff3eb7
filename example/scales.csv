scale,capacity_kg,increment_kg,minimum_kg
major,1000,1,20
minor,50,0.05,1
micro,5,0.002,0.1
