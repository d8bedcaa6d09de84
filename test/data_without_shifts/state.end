
4261229348 7245 20 2 2882
