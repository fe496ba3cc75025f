
2728008228 6334 10 2 4394
