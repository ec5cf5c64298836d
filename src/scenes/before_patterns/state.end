
339599157 12881 25 2 5146
