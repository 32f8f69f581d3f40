
1132079624 7247 6 3 6623

