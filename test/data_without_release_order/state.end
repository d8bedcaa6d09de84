
1497886326 5155 15 2 2948
