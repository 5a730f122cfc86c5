
1247473680 32749 66 2 5051
