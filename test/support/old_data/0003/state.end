
3575422561 16216 27 2 4732
