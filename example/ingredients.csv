ingredient,carrier,protein %,calcium %,selenium mg/kg,vitamin A IU/kg,monensin mg/kg
corn,,8.5,0.02,0.07,,
oats,,11.5,0.07,0.2,,
soybean meal,,47.5,0.3,0.1,,
wheat bran,yes,15.7,0.14,0.5,,
limestone,yes,,38,,,
soy oil,,,,,,
salt,,,,,,
selenium 1%,,,,10000,,
vitamin A 1000,,,,,1000000000,
vitamin D3 500,,,,,,
monensin 40%,,,,,,400000
