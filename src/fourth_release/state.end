
1974770147 27698 47 2 8170
