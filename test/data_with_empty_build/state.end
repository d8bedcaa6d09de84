
718288653 3486 6 2 3116
