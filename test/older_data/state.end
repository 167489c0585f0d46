
3398625994 2125 9 2 1674
