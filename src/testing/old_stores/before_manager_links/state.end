
2073577548 20430 34 2 5962
