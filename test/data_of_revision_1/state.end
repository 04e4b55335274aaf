
4230027057 7368 10 2 5216
