
1579936046 22874 39 2 7330
