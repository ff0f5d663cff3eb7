ingredient,scale
corn,major
oats,major
soybean meal,major
soybean meal,minor
wheat bran,major
wheat bran,minor
limestone,minor
soy oil,minor
salt,minor
salt,micro
selenium 1%,micro
vitamin A 1000,micro
vitamin D3 500,micro
monensin 40%,micro
(premix),minor
(premix),micro
