formula,batch_kg,ingredient,percent
beef grower,1000,corn,72.3885
beef grower,,soybean meal,10.6
beef grower,,wheat bran,15
beef grower,,limestone,1.5
beef grower,,salt,0.5
beef grower,,selenium 1%,0.002
beef grower,,vitamin A 1000,0.001
beef grower,,vitamin D3 500,0.0005
beef grower,,monensin 40%,0.008
horse,2000,oats,76.4472
horse,,wheat bran,20
horse,,soy oil,1.75
horse,,limestone,1.2
horse,,salt,0.6
horse,,selenium 1%,0.0016
horse,,vitamin A 1000,0.0008
horse,,vitamin D3 500,0.0004
layer,500,corn,66.2675
layer,,soybean meal,24.08
layer,,limestone,9.3
layer,,salt,0.35
layer,,selenium 1%,0.0015
layer,,vitamin A 1000,0.001
