
945705697 7098 10 2 4836
