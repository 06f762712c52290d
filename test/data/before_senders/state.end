
4294539608 25625 26 4 13185
