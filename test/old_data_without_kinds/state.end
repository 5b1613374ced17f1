
743601630 6643 12 3 4170
