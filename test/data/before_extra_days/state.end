
2240969229 10276 15 2 6653
