
1102433990 11820 15 2 5961
