
3491682769 4883 13 2 2373
