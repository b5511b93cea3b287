
3991967198 8566 20 2 5480
