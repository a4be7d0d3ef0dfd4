
2045153523 10987 9 6 7526
