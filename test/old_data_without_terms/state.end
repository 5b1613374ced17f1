
743263033 5352 14 2 2747
