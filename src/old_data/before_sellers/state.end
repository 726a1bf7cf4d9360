
277102774 9151 17 2 4521
