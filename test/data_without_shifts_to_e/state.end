
1942088860 5534 15 2 2595
