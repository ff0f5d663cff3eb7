formula,nutrient,min,max
beef grower,protein %,13,
beef grower,monensin mg/kg,30,33
horse,selenium mg/kg,0.3,0.5
horse,monensin mg/kg,,0
layer,protein %,17.05,
layer,calcium %,3.5,4
