
1287581088 21269 35 2 7718
