
2364031098 12688 23 2 5762
