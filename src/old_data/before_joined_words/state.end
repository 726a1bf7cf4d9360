
2251470078 12567 21 2 4552
