
4294425090 8657 14 2 6156
