ingredient,carrier,protein,energy,lysine,methionine,calcium,phosphorus,sodium
corn,,8.5,3350,0.26,0.18,0.02,0.28,0.02
wheat,,12,3100,0.34,0.2,0.05,0.35,0.02
soybean meal,,47.5,2440,3.02,0.67,0.3,0.65,0.02
ddgs,,27,2800,0.78,0.55,0.1,0.75,0.2
midds,yes,15.7,2000,0.6,0.25,0.14,0.9,0.03
soy oil,,0,8800,,,,,
limestone,yes,0,0,0,0,38,,
dical,,0,0,0,0,22,18.5,
salt,,0,0,0,0,0,0,39
lysine,,94,4100,78,,,,
methionine,,58,5000,0,99,,,
monensin 20%,,0,0,0,0,0,0,0
