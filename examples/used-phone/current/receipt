ok key-of-last-week
