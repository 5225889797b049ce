
3250633413 6829 21 2 2502
