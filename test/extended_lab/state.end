
1972703031 10279 15 2 4877
