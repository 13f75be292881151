# Cross-Stitch Needle Route

Plans the needle's route through a cross-stitch chart. charts/fox.txt is a sample chart.
