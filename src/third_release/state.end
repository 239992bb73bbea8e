
1770711058 21946 33 2 8117
