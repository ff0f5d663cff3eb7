formula,nutrient,min,max
broiler 0,protein,20.7144,
broiler 0,energy,3065.1527,
broiler 0,lysine,1.261,
broiler 0,methionine,0.3868,
broiler 0,calcium,0.7629,0.8392
broiler 0,phosphorus,0.5688,
broiler 0,sodium,0.204,0.2244
broiler 1,protein,18.1041,
broiler 1,energy,3085.4775,
broiler 1,lysine,1.143,
broiler 1,methionine,0.5716,
broiler 1,calcium,0.9497,1.0447
broiler 1,phosphorus,0.6494,
broiler 1,sodium,0.172,0.1892
layer 0,protein,18.5675,
layer 0,energy,2813.2858,
layer 0,lysine,1.1174,
layer 0,methionine,0.4423,
layer 0,calcium,3.4332,3.7766
layer 0,phosphorus,0.6371,
layer 0,sodium,0.2074,0.2282
layer 1,protein,20.0349,
layer 1,energy,2659.5043,
layer 1,lysine,1.1457,
layer 1,methionine,0.3464,
layer 1,calcium,3.9864,4.385
layer 1,phosphorus,0.6731,
layer 1,sodium,0.1642,0.1806
pig 0,protein,16.6545,
pig 0,energy,3052.4172,
pig 0,lysine,0.9397,
pig 0,methionine,0.3793,
pig 0,calcium,0.7154,0.7869
pig 0,phosphorus,0.6194,
pig 0,sodium,0.1896,0.2086
pig 1,protein,16.3557,
pig 1,energy,3021.4973,
pig 1,lysine,0.8756,
pig 1,methionine,0.5401,
pig 1,calcium,0.6847,0.7531
pig 1,phosphorus,0.6629,
pig 1,sodium,0.1686,0.1854
beef 0,protein,17.6725,
beef 0,energy,3217.1086,
beef 0,lysine,0.9188,
beef 0,methionine,0.3773,
beef 0,calcium,0.6171,0.6789
beef 0,phosphorus,0.5271,
beef 0,sodium,0.1452,0.1597
beef 1,protein,18.0129,
beef 1,energy,2998.0709,
beef 1,lysine,0.9188,
beef 1,methionine,0.5653,
beef 1,calcium,0.6958,0.7654
beef 1,phosphorus,0.6054,
beef 1,sodium,0.1451,0.1596
horse 1,protein,16.7002,
horse 1,energy,3040.4903,
horse 1,lysine,0.8489,
horse 1,methionine,0.4968,
horse 1,calcium,0.8853,0.9739
horse 1,phosphorus,0.6641,
horse 1,sodium,0.1431,0.1574
horse 2,protein,15.925,
horse 2,energy,3110.0194,
horse 2,lysine,0.9967,
horse 2,methionine,0.3642,
horse 2,calcium,0.6535,0.7189
horse 2,phosphorus,0.5615,
horse 2,sodium,0.2027,0.2229
