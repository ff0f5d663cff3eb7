formula,batch_kg,ingredient,percent
broiler 0,2000,wheat,8.854
broiler 0,2000,soybean meal,27.653
broiler 0,2000,ddgs,5.118
broiler 0,2000,midds,5.645
broiler 0,2000,soy oil,3.185
broiler 0,2000,limestone,1.287
broiler 0,2000,dical,0.746
broiler 0,2000,salt,0.45
broiler 0,2000,lysine,0.257
broiler 0,2000,methionine,0.058
broiler 0,2000,corn,46.747
broiler 1,2000,wheat,3.268
broiler 1,2000,soybean meal,22.29
broiler 1,2000,ddgs,2.074
broiler 1,2000,midds,7.287
broiler 1,2000,soy oil,2.903
broiler 1,2000,limestone,1.478
broiler 1,2000,dical,1.344
broiler 1,2000,salt,0.382
broiler 1,2000,lysine,0.317
broiler 1,2000,methionine,0.284
broiler 1,2000,monensin 20%,0.05
broiler 1,2000,corn,58.323
layer 0,2000,wheat,14.724
layer 0,2000,soybean meal,21.877
layer 0,2000,ddgs,7.56
layer 0,2000,midds,4.705
layer 0,2000,soy oil,2.334
layer 0,2000,limestone,8.046
layer 0,2000,dical,1.277
layer 0,2000,salt,0.451
layer 0,2000,lysine,0.281
layer 0,2000,methionine,0.145
layer 0,2000,corn,38.6
layer 1,1000,wheat,14.615
layer 1,1000,soybean meal,27.262
layer 1,1000,ddgs,4.451
layer 1,1000,midds,7.151
layer 1,1000,soy oil,1.586
layer 1,1000,limestone,9.409
layer 1,1000,dical,1.367
layer 1,1000,salt,0.354
layer 1,1000,lysine,0.138
layer 1,1000,methionine,0.032
layer 1,1000,corn,33.635
pig 0,1000,wheat,6.927
pig 0,1000,soybean meal,14.968
pig 0,1000,ddgs,8.777
pig 0,1000,midds,7.361
pig 0,1000,soy oil,1.56
pig 0,1000,limestone,1.034
pig 0,1000,dical,1.107
pig 0,1000,salt,0.395
pig 0,1000,lysine,0.259
pig 0,1000,methionine,0.096
pig 0,1000,corn,57.516
pig 1,1000,wheat,7.821
pig 1,1000,soybean meal,13.897
pig 1,1000,ddgs,8.94
pig 1,1000,midds,6.375
pig 1,1000,soy oil,0.575
pig 1,1000,limestone,0.807
pig 1,1000,dical,1.376
pig 1,1000,salt,0.34
pig 1,1000,lysine,0.214
pig 1,1000,methionine,0.262
pig 1,1000,corn,59.393
beef 0,2000,wheat,14.518
beef 0,2000,soybean meal,19.624
beef 0,2000,ddgs,6.633
beef 0,2000,midds,2.185
beef 0,2000,soy oil,3.906
beef 0,2000,limestone,0.97
beef 0,2000,dical,0.739
beef 0,2000,salt,0.293
beef 0,2000,lysine,0.102
beef 0,2000,methionine,0.084
beef 0,2000,corn,50.946
beef 1,2000,wheat,12.988
beef 1,2000,soybean meal,17.821
beef 1,2000,ddgs,8.89
beef 1,2000,midds,7.131
beef 1,2000,soy oil,1.088
beef 1,2000,limestone,1.05
beef 1,2000,dical,0.946
beef 1,2000,salt,0.28
beef 1,2000,lysine,0.123
beef 1,2000,methionine,0.267
beef 1,2000,monensin 20%,0.015
beef 1,2000,corn,49.401
horse 1,3000,wheat,7.764
horse 1,3000,soybean meal,18.832
horse 1,3000,ddgs,2.8
horse 1,3000,midds,3.121
horse 1,3000,soy oil,0.694
horse 1,3000,limestone,1.218
horse 1,3000,dical,1.556
horse 1,3000,salt,0.304
horse 1,3000,lysine,0.062
horse 1,3000,methionine,0.22
horse 1,3000,corn,63.429
horse 2,2000,wheat,10.955
horse 2,2000,soybean meal,14.041
horse 2,2000,ddgs,6.906
horse 2,2000,midds,3.036
horse 2,2000,soy oil,1.277
horse 2,2000,limestone,0.963
horse 2,2000,dical,0.985
horse 2,2000,salt,0.438
horse 2,2000,lysine,0.391
horse 2,2000,methionine,0.094
horse 2,2000,corn,60.914
