ingredient,scale
corn,major
wheat,major
soybean meal,major
ddgs,major
midds,major
midds,minor
soy oil,liquid
limestone,minor
dical,minor
salt,minor
salt,micro
lysine,micro
methionine,micro
monensin 20%,micro
