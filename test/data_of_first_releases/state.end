
832545148 11468 14 2 4578
