
3394457076 12896 23 2 6334
